id,name,section,role,weeks
okafor,Adaeze Okafor,Direction,Director,180
lindqvist,Per Lindqvist,Direction,Producer,190
haddad,Samira Haddad,Story,Head of Story,140
bell,Tom Bell,Story,Story Artist,60
ito,Zoë Ito,Story,Story Artist,85
nunez,Pilar Núñez,Story,Story Artist,9
abara,Chidi Abara,Animation,Animator,70
chen,Wei Chen,Animation,Animator,96
dube,Lerato Dube,Animation,Animator,44
evans,Rhys Evans,Animation,Animator,6
kaur,Simran Kaur,Animation,Animator,81
moreau,Inès Moreau,Animation,Animator,120
silva,João Silva,Animation,Animator,52
berg,Anna Berg,Lantern FX,Effects Artist,30
cole,Max Cole,Lantern FX,Effects Artist,4
park,Jiho Park,Lantern FX,Effects Artist,26
rao,Meera Rao,Lantern FX,Effects Artist,22
wolf,Eli Wolf,Lantern FX,Effects Artist,18
