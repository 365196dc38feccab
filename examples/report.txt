amina (Darija, Tamazight)
  Galaz: core speaker (childhood months: 144; months away since: 1 to 23)
  Taounate: core speaker (childhood months: 144; months away since: 1 to 23)
youssef (Darija)
  Fès: follow up, core or supplementary (childhood months: 144; months away since: 9 to 68)
  Ask: How many months, between 9 and 68, did you stay in France? (move 1)
fatima (Darija)
  Galaz: supplementary speaker (childhood months: 84 to 119; months away since: 654 to 773)
  Taounate: core speaker (childhood months: 144; months away since: 0)
driss
  Fès: not eligible (childhood months: 13 to 24; months away since: 0)
