Meat slicer
  1 Food pusher | under nothing | switched off | 1 min
  2 Carriage | under 1 | switched off | 1 min
  3 Sharpener | under nothing | switched off | 1 min
  4 Blade guard | under 2 3 | switched off, cut gloves | 2 min
  5 Blade | under 4 | locked out, hex keys, cut gloves | 7 min
  6 Thickness knob | under nothing | switched off, hex keys | 2 min
  7 Base panel | under nothing | locked out, a screwdriver | 4 min
  A Behind the blade guard | Food residue | remove 1 2 3 4 | 6 min
  B Between the pusher's teeth | Food residue | remove 1 | 2 min
  C Down the carriage slot | Grease | remove 1 2 | 3 min
  D Under the sharpener | Grease | remove 3 | 2 min
  E Inside the ring guard | Slime | remove 1 2 3 4 5 | 14 min
  F Behind the thickness knob | Food residue | remove 6 | 3 min
  G Inside the base | Pest traces | remove 7 | 6 min

Ice machine
  1 Bin door | under nothing | in service | 1 min
  2 Bin baffle | under 1 | in service, a screwdriver | 3 min
  3 Front panel | under nothing | in service, a screwdriver | 2 min
  4 Water curtain | under 3 | switched off | 1 min
  5 Top cover | under 3 | switched off, a step stool | 2 min
  6 Spray bar | under 4 5 | locked out, a seal pick | 4 min
  7 Water trough | under 4 | locked out | 3 min
  8 Air filter | under nothing | in service | 1 min
  A Above the water curtain | Mold | remove 3 4 | 4 min
  B Along the bin door's hinge | Mold | remove 1 | 2 min
  C Behind the bin baffle | Slime | remove 1 2 | 5 min
  D In the spray bar's holes | Scale | remove 3 4 5 6 | 11 min
  E The bottom of the water trough | Slime | remove 3 4 7 | 7 min
  F The coil behind the air filter | Dust | remove 8 | 2 min

Deep fryer
  1 Baskets | under nothing | switched off | 1 min
  2 Basket hanger | under 1 | locked out, a wrench | 3 min
  3 Crumb screen | under 1 | locked out | 1 min
  4 Heating element | under 2 3 | locked out, hex keys | 6 min
  5 Flue cap | under nothing | locked out, a screwdriver | 3 min
  6 Control panel | under nothing | locked out, a screwdriver | 3 min
  7 Cabinet door | under nothing | in service | 1 min
  8 Filter pan | under 7 | switched off | 2 min
  A Around the drain valve | Grease | remove 7 | 2 min
  B Under the filter pan | Pest traces | remove 7 8 | 4 min
  C Behind the basket hanger | Grease | remove 1 2 | 5 min
  D The cold zone under the element | Food residue | remove 1 2 3 4 | 13 min
  E Inside the flue | Grease | remove 5 | 4 min
  F Behind the control panel | Pest traces | remove 6 | 5 min

Dishwasher
  1 Door | under nothing | in service | 1 min
  2 Door seal | under 1 | switched off, a seal pick | 4 min
  3 Rack | under 1 | in service | 1 min
  4 Wash arm | under 3 | switched off | 2 min
  5 Scrap screen | under 4 | switched off, cut gloves | 1 min
  6 Pump strainer | under 5 | locked out, a wrench | 5 min
  7 Kick plate | under nothing | in service, a screwdriver | 2 min
  A In the door seal's channel | Mold | remove 1 2 | 6 min
  B Under the rack rails | Grease | remove 1 3 | 3 min
  C Inside the wash arm's jets | Scale | remove 1 3 4 | 5 min
  D The tank under the scrap screen | Food residue | remove 1 3 4 5 | 6 min
  E The pump intake | Slime | remove 1 3 4 5 6 | 12 min
  F Behind the kick plate | Pest traces | remove 7 | 3 min

Planetary mixer
  1 Bowl guard | under nothing | switched off | 1 min
  2 Beater | under 1 | switched off | 1 min
  3 Bowl | under 2 | switched off | 1 min
  4 Drip cup | under 2 | locked out, hex keys | 3 min
  5 Hub cap | under nothing | switched off | 1 min
  6 Switch plate | under nothing | locked out, a screwdriver | 4 min
  7 Head cover | under nothing | locked out, a screwdriver, a step stool | 4 min
  A The column behind the bowl | Food residue | remove 1 2 3 | 4 min
  B The beater's shaft and pin | Food residue | remove 1 2 | 3 min
  C Inside the drip cup | Grease | remove 1 2 4 | 6 min
  D The attachment hub | Food residue | remove 5 | 2 min
  E Behind the switch plate | Mold | remove 6 | 5 min
  F Under the head cover | Pest traces | remove 7 | 6 min

Prep fridge
  1 Lid | under nothing | in service | 1 min
  2 Food pans | under 1 | in service | 2 min
  3 Door | under nothing | in service, a wrench | 3 min
  4 Door gasket | under 3 | in service, a seal pick | 4 min
  5 Shelf | under 3 | in service | 2 min
  6 Fan cover | under 5 | locked out, a screwdriver | 4 min
  7 Vent grille | under nothing | in service | 1 min
  8 Condensate tray | under 7 | switched off, cut gloves | 2 min
  A The lid's hinge channel | Food residue | remove 1 | 2 min
  B The ledges under the pans | Slime | remove 1 2 | 4 min
  C Behind the door gasket | Mold | remove 3 4 | 8 min
  D The evaporator fan | Mold | remove 3 5 6 | 11 min
  E The condenser coil | Dust | remove 7 | 2 min
  F The condensate tray | Slime | remove 7 8 | 4 min

Soft-serve freezer
  1 Drip tray | under nothing | in service | 1 min
  2 Hopper lid | under nothing | in service, a step stool | 1 min
  3 Feed tube | under 2 | switched off | 2 min
  4 Draw valve | under nothing | switched off, a seal pick | 4 min
  5 Dispensing head | under 4 | locked out | 5 min
  6 Auger | under 5 | locked out, cut gloves | 3 min
  7 Side panel | under nothing | locked out, a screwdriver | 3 min
  A Behind the drip tray | Mold | remove 1 | 2 min
  B The bore of the feed tube | Scale | remove 2 3 | 4 min
  C Under the draw valve's rings | Slime | remove 4 | 5 min
  D The groove around the barrel | Food residue | remove 4 5 | 10 min
  E The auger's rear seal | Slime | remove 4 5 6 | 14 min
  F Around the drive belt | Dust | remove 7 | 4 min

Extraction hood
  1 Grease cup | under nothing | in service | 1 min
  2 Baffle filters | under nothing | switched off, cut gloves, a step stool | 3 min
  3 Gutter | under 1 2 | switched off, a wrench, a step stool | 5 min
  4 Lamp glass | under nothing | switched off, a screwdriver, a step stool | 3 min
  5 Duct hatch | under nothing | locked out, a wrench, a step stool | 6 min
  6 Fan wheel | under 5 | locked out, hex keys, cut gloves, a step stool | 10 min
  A On top of the hood | Dust | remove nothing | 1 min
  B Inside the grease cup | Pest traces | remove 1 | 2 min
  C The plenum behind the filters | Grease | remove 2 | 4 min
  D Along the gutter | Grease | remove 1 2 3 | 10 min
  E Inside the lamp | Pest traces | remove 4 | 4 min
  F The fan housing | Grease | remove 5 6 | 19 min
