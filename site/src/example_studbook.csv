name,seed parent,pollen parent,living,limit,place,curator,note
Okafor,,,yes,3,Alpine house,CURATOR1,Vigorous and free-flowering.
Lindqvist,,,no,,,,Died in the winter of 2015.
Marchetti,,,yes,2,Alpine house,CURATOR2,
Tanaka,,,no,,,,
Quispe,,,yes,1,Rock garden,CURATOR3,Old and shy to flower.
Devlin,,,no,,,,
Haddad,,,no,,,,
Novak,,,yes,2,Quarantine house,CURATOR2,Collected last year. It has no offspring yet.
Whitlock,,,no,,,,Died before it flowered.
09-014,Okafor,Lindqvist,yes,3,Alpine house,CURATOR1,
09-015,Okafor,Lindqvist,no,,,,
10-102,Marchetti,Okafor,yes,3,Rock garden,CURATOR3,
11-040,Tanaka,Marchetti,yes,2,Scree bed,CURATOR2,
11-077,Devlin,Okafor,no,,,,
12-008,Haddad,Quispe,no,,,,
15-021,09-014,11-040,yes,4,Alpine house,CURATOR1,
15-022,09-014,11-040,yes,3,Scree bed,CURATOR2,
16-063,10-102,09-015,yes,3,Rock garden,CURATOR3,
16-110,11-077,11-040,yes,2,Nursery,CURATOR1,
17-005,12-008,09-015,yes,2,Rock garden,CURATOR3,
17-048,12-008,11-077,yes,2,Nursery,CURATOR2,
21-031,15-021,16-063,yes,4,Alpine house,CURATOR1,
21-032,15-021,16-063,yes,3,Scree bed,CURATOR2,
22-019,16-110,17-005,yes,2,Nursery,CURATOR3,
23-054,15-022,10-102,yes,2,Nursery,CURATOR1,
25-007,22-019,21-031,yes,0,Nursery,CURATOR3,Too young to flower.
