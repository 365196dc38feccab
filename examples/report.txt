amina (Darija, Tamazight)
  Galaz: core speaker (childhood months: 144; months away since: 1 to 23)
  Taounate: core speaker (childhood months: 144; months away since: 1 to 23)
youssef (Darija)
  Fès: follow up, core or supplementary (childhood months: 144; months away since: 9 to 68)
  Ask: In which month between 1996-01 and 2000-12 did you move from Fès to France? (move 1)
fatima (Darija)
  Galaz: supplementary speaker (childhood months: 84 to 119; months away since: 654 to 773)
  Taounate: core speaker (childhood months: 144; months away since: 0)
driss
  Fès: not eligible (childhood months: 13 to 24; months away since: 0)
