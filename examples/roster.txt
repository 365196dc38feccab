Galaz (1 core, 0 supplementary)
  amina: core speaker
Taounate (1 core, 0 supplementary)
  fatima: core speaker
Fès (0 core, 0 supplementary)
To follow up (1)
  youssef
    Ask: How many months, between 9 and 68, did you stay in France? (move 1)
Not eligible (1)
  driss
