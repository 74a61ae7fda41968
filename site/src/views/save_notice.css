.save-notice { outline: none }
.alert { display: flex; align-items: center; gap: 0.75rem; margin-bottom: 1rem }
p { flex: 1 }
