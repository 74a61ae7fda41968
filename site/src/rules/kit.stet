// Tools, and how far a machine is stopped. A part needs both in order to come off.
import json { Json }

pub table Tool | label: Str    | phrase: Str {
  screwdriver  | "Screwdriver" | "a screwdriver"
  hex_keys     | "Hex keys"    | "hex keys"
  wrench       | "Wrench"      | "a wrench"
  pick         | "Seal pick"   | "a seal pick"
  gloves       | "Cut gloves"  | "cut gloves"
  stool        | "Step stool"  | "a step stool"
}

// How far the kitchen will let a machine be stopped.
pub table Access | label: Str     | phrase: Str {
  running        | "In service"   | "in service"
  off            | "Switched off" | "switched off"
  isolated       | "Locked out"   | "locked out"
}

// Whoever may lock a machine out may also just switch it off, or leave it running.
pub table permits(granted: Access, needed: Access) -> Bool {
  _                 | :running  => true
  :off or :isolated | :off      => true
  :isolated         | :isolated => true
  _                 | _         => false
}

claim every granted: Access {
  every needed: Access { permits(granted, needed) == (Int(granted) >= Int(needed)) }
}

Tool is Json
Access is Json

// Tools and access at one machine: either what she has there, or what some of its parts need.
pub data Kit { tools: List<Tool>, access: Access }
