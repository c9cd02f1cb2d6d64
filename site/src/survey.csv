number,part,title,remedy,from,to,height,urgency,worsening,estimate
1,west_tower,Lost crockets,Carve and dowel new ones,0,4,42,desirable,stable,4050
2,west_tower,Shifted coping,"Lift, dowel and rebed",0,7,38,necessary,slow,5800
3,west_tower,Rotten belfry louvers,Renew them in green oak,3,6,34,necessary,steady,3800
4,west_tower,Worn string course,Renew the drip molding,1,8,26,desirable,slow,10400
5,west_tower,Crack widening in the stair turret,Stitch it and fit telltales,1,4,21,urgent,steady,11300
6,west_tower,Open joints,Rake out and repoint in lime,0,8,18,necessary,steady,3300
7,west_tower,Open joints,Rake out and repoint in lime,0,5,12,necessary,slow,1850
8,west_tower,Black sulfate crust,Clean with a fine mist of water,0,4,4,desirable,stable,4200
9,west_tower,Leaking parapet gutter,Reline it in sand-cast lead,2,11,39,necessary,rapid,7050
10,west_tower,Flaking marble shafts,Consolidate and wax,6,13,35,desirable,slow,7000
11,west_tower,Open joints,Rake out and repoint in lime,6,11,32,necessary,slow,1900
12,west_tower,Torn bird netting,Clear the guano and renet,4,7,31,necessary,steady,1700
13,west_tower,Open joints,Rake out and repoint in lime,4,13,28,necessary,steady,6150
14,west_tower,Clock face flaking,Repaint and regild the dial,5,10,25,desirable,slow,6800
15,west_tower,Cracked mullion,Pin the shaft and grout it,6,9,19,necessary,slow,3400
16,west_tower,Buckled glazing,"Take out, flatten and relead",6,9,16,necessary,steady,13000
17,west_tower,Buddleia in the joints,Kill the roots and repoint,4,7,13,necessary,rapid,1300
18,west_tower,Spalling ashlar,Cut out and piece in new stone,4,9,10,necessary,slow,3650
19,west_tower,Flaking marble shafts,Consolidate and wax,6,10,5,necessary,slow,7300
20,west_tower,Damp in the plinth,Rake out cement and repoint in lime,3,10,1,necessary,steady,3500
21,west_tower,Pinnacle split by its iron rod,Dismantle it and rebuild on a steel core,11,15,42,dangerous,steady,21800
22,west_tower,Choked gargoyle,Clear the throat and reline it,11,13,39,necessary,steady,1400
23,west_tower,Rusting iron cramps,Draw the iron and refix in bronze,9,15,31,necessary,rapid,5800
24,west_tower,Spalling ashlar,Cut out and piece in new stone,9,14,26,desirable,steady,9950
25,west_tower,Black sulfate crust,Clean with a fine mist of water,6,14,22,desirable,slow,3450
26,west_tower,Split downpipe,Recast the length in lead,11,13,20,necessary,rapid,1700
27,west_tower,Open joints,Rake out and repoint in lime,9,15,16,necessary,steady,5850
28,west_tower,Rusting iron cramps,Draw the iron and refix in bronze,10,13,12,necessary,steady,7450
29,west_tower,Crumbling statue,Consolidate it with limewater,10,12,4,necessary,steady,5750
30,west_tower,Blocked drain,Dig out the gully and relay the pipe,10,13,1,necessary,rapid,2200
31,nave,Moss under the laps,Clear it and reseal,15,19,26,desirable,stable,1300
32,nave,Leaking parapet gutter,Reline it in sand-cast lead,16,22,22,necessary,rapid,12000
33,nave,Buckled glazing,"Take out, flatten and relead",16,19,19,necessary,steady,8150
34,nave,Choked gargoyle,Clear the throat and reline it,16,18,11,necessary,rapid,1800
35,nave,Cracked mullion,Pin the shaft and grout it,16,19,8,necessary,steady,6750
36,nave,Lifted flashing,Dress down and wedge,21,27,28,necessary,steady,1750
37,nave,Split lead sheet,Recast and relay the sheets,17,24,27,necessary,rapid,10350
38,nave,Split lead sheet,Recast and relay the sheets,21,26,25,necessary,steady,14400
39,nave,Leaking parapet gutter,Reline it in sand-cast lead,18,26,22,necessary,steady,7300
40,nave,Rusted window guard,Replace it in stainless mesh,21,24,17,desirable,slow,2000
41,nave,Buddleia in the joints,Kill the roots and repoint,20,23,11,necessary,rapid,1600
42,nave,Spalling ashlar,Cut out and piece in new stone,18,22,6,necessary,slow,6400
43,nave,Blocked drain,Dig out the gully and relay the pipe,20,23,1,necessary,steady,1600
44,nave,Split lead sheet,Recast and relay the sheets,27,31,28,necessary,steady,6850
45,nave,Shifted coping,"Lift, dowel and rebed",24,32,22,necessary,steady,6200
46,nave,Eroded tracery,Consolidate and shelter-coat,26,29,19,desirable,slow,9550
47,nave,Split lead sheet,Recast and relay the sheets,22,30,14,necessary,steady,11550
48,nave,Split lead sheet,Recast and relay the sheets,30,39,29,necessary,steady,5900
49,nave,Lead creeping downhill,Refix it with copper clips,29,39,26,necessary,slow,3900
50,nave,Buckled glazing,"Take out, flatten and relead",31,34,18,necessary,steady,12700
51,nave,Black sulfate crust,Clean with a fine mist of water,27,33,16,desirable,stable,3050
52,nave,Lifted flashing,Dress down and wedge,29,37,14,necessary,rapid,1700
53,nave,Corroded saddle bars,Tip the bars in bronze,31,34,5,necessary,steady,1900
54,nave,Damp in the plinth,Rake out cement and repoint in lime,32,37,1,desirable,slow,2200
55,nave,Moss under the laps,Clear it and reseal,35,39,27,desirable,slow,1400
56,nave,Parapet leaning over the path,Take down and rebuild three lengths,31,44,23,dangerous,steady,26500
57,nave,Corroded saddle bars,Tip the bars in bronze,36,39,17,desirable,steady,4050
58,nave,Moss under the laps,Clear it and reseal,34,40,14,desirable,stable,1750
59,nave,Weathered grotesque,Record it and carve a new one,35,37,11,desirable,slow,4150
60,nave,Buckled glazing,"Take out, flatten and relead",36,39,8,necessary,slow,7150
61,nave,Damp in the plinth,Rake out cement and repoint in lime,35,43,2,desirable,slow,3600
62,nave,Loose lightning tape,Refix it and test the earth,41,43,30,necessary,stable,1750
63,nave,Split lead sheet,Recast and relay the sheets,37,43,27,necessary,rapid,14800
64,nave,Lead creeping downhill,Refix it with copper clips,40,49,25,desirable,slow,6450
65,nave,Shifted coping,"Lift, dowel and rebed",39,44,23,desirable,slow,3150
66,nave,Rusting iron cramps,Draw the iron and refix in bronze,38,42,20,necessary,steady,4550
67,nave,Cracked mullion,Pin the shaft and grout it,41,44,18,necessary,slow,5850
68,nave,Lead stripped by thieves,Recover it in terne-coated steel,36,46,13,urgent,rapid,14200
69,nave,Shifted coping,"Lift, dowel and rebed",41,46,11,desirable,slow,3150
70,nave,Eroded tracery,Consolidate and shelter-coat,41,44,5,desirable,slow,5800
71,nave,Blocked drain,Dig out the gully and relay the pipe,41,44,1,necessary,rapid,1150
72,nave,Broken ridge cresting,Recast the missing lengths,47,51,30,desirable,slow,4500
73,nave,Lifted flashing,Dress down and wedge,45,49,28,necessary,steady,1250
74,nave,Rot in the wall plate,Scarf in new oak,45,54,25,urgent,rapid,19800
75,nave,Weathered grotesque,Record it and carve a new one,47,49,22,desirable,stable,3100
76,nave,Split downpipe,Recast the length in lead,44,46,20,necessary,rapid,1350
77,nave,Split lead sheet,Recast and relay the sheets,45,54,14,necessary,rapid,12700
78,nave,Leaking parapet gutter,Reline it in sand-cast lead,43,53,11,necessary,rapid,8400
79,nave,Corroded saddle bars,Tip the bars in bronze,46,49,8,desirable,steady,3250
80,nave,Paint on the stonework,Lift it with a poultice,46,49,1,desirable,stable,750
81,nave,Loose lightning tape,Refix it and test the earth,52,54,30,necessary,stable,1250
82,nave,Lifted flashing,Dress down and wedge,48,54,28,necessary,rapid,2400
83,nave,Choked gargoyle,Clear the throat and reline it,51,53,23,necessary,steady,1650
84,nave,Eroded tracery,Consolidate and shelter-coat,51,54,19,desirable,slow,6000
85,nave,Weathered grotesque,Record it and carve a new one,50,52,11,desirable,stable,5200
86,nave,Rusted window guard,Replace it in stainless mesh,51,54,5,desirable,stable,1900
87,nave,Paint on the stonework,Lift it with a poultice,51,53,1,desirable,stable,650
88,south_porch,Sundial worn away,Recut the lines and fit a gnomon,26,29,10,desirable,stable,1700
89,south_porch,Stone falling from the arch,Prop the arch and renew five voussoirs,24,31,7,dangerous,rapid,9600
90,south_porch,Hollowed steps,Turn and rebed the treads,26,29,1,necessary,stable,2300
91,south_transept,Lost crockets,Carve and dowel new ones,55,58,32,desirable,stable,3500
92,south_transept,Buddleia in the joints,Kill the roots and repoint,55,58,27,necessary,rapid,1400
93,south_transept,Open joints,Rake out and repoint in lime,54,59,24,desirable,slow,4250
94,south_transept,Black sulfate crust,Clean with a fine mist of water,57,61,22,desirable,slow,3550
95,south_transept,Spalling ashlar,Cut out and piece in new stone,54,59,18,necessary,steady,5450
96,south_transept,Open joints,Rake out and repoint in lime,57,61,14,necessary,steady,5800
97,south_transept,Rusting iron cramps,Draw the iron and refix in bronze,55,59,12,necessary,steady,6600
98,south_transept,Crumbling statue,Consolidate it with limewater,58,60,10,desirable,slow,10850
99,south_transept,Open joints,Rake out and repoint in lime,55,59,8,desirable,steady,3200
100,south_transept,Open joints,Rake out and repoint in lime,56,60,5,desirable,steady,2050
101,south_transept,Open joints,Rake out and repoint in lime,57,66,26,necessary,slow,5350
102,south_transept,Corroded saddle bars,Tip the bars in bronze,63,66,22,desirable,steady,3600
103,south_transept,Buckled glazing,"Take out, flatten and relead",61,64,17,necessary,steady,7650
104,south_transept,Open joints,Rake out and repoint in lime,59,67,13,desirable,steady,3000
105,south_transept,Crumbling statue,Consolidate it with limewater,61,63,10,desirable,steady,6300
106,south_transept,Spalling ashlar,Cut out and piece in new stone,62,67,8,necessary,slow,8200
107,south_transept,Open joints,Rake out and repoint in lime,58,64,6,necessary,steady,4000
108,south_transept,Black sulfate crust,Clean with a fine mist of water,60,68,5,desirable,slow,2900
109,south_transept,Damp in the plinth,Rake out cement and repoint in lime,58,65,2,desirable,steady,3950
110,south_transept,Gable cross rocking in the wind,"Take it down, redowel and reset it",62,68,32,dangerous,rapid,12400
111,south_transept,Shifted coping,"Lift, dowel and rebed",62,69,28,necessary,slow,2500
112,south_transept,Rose window bowing inward,Brace the tracery and relead,61,69,19,urgent,steady,34000
113,south_transept,Eroded tracery,Consolidate and shelter-coat,65,68,16,necessary,stable,7950
114,south_transept,Worn string course,Renew the drip molding,62,70,12,necessary,slow,4050
115,south_transept,Split downpipe,Recast the length in lead,68,70,8,necessary,steady,2200
116,south_transept,Rusting iron cramps,Draw the iron and refix in bronze,66,72,5,necessary,rapid,5800
117,south_transept,Oak doors dropping,Rehang them on new pintles,63,67,2,necessary,slow,3900
118,south_transept,Decayed pinnacle,Take down and rebuild the top courses,72,75,32,necessary,steady,8900
119,south_transept,Loose lightning tape,Refix it and test the earth,72,75,26,necessary,stable,1350
120,south_transept,Crumbling statue,Consolidate it with limewater,69,71,24,necessary,steady,10600
121,south_transept,Open joints,Rake out and repoint in lime,71,76,18,necessary,slow,1800
122,south_transept,Rusting iron cramps,Draw the iron and refix in bronze,70,77,13,necessary,rapid,4300
123,south_transept,Flaking marble shafts,Consolidate and wax,69,72,12,desirable,slow,3900
124,south_transept,Rusting iron cramps,Draw the iron and refix in bronze,72,74,7,necessary,steady,7700
125,south_transept,Blocked drain,Dig out the gully and relay the pipe,70,73,2,necessary,rapid,2300
126,crossing_tower,Decayed pinnacle,Take down and rebuild the top courses,58,61,46,necessary,steady,14400
127,crossing_tower,Weathered grotesque,Record it and carve a new one,58,61,42,desirable,stable,5850
128,crossing_tower,Rusting iron cramps,Draw the iron and refix in bronze,58,61,33,necessary,rapid,5350
129,crossing_tower,Flaking marble shafts,Consolidate and wax,58,64,36,necessary,slow,4800
130,crossing_tower,Water getting into the bell frame,Relead the tower gutters,60,70,42,urgent,rapid,17500
131,crossing_tower,Rotten belfry louvers,Renew them in green oak,65,68,39,necessary,steady,4200
132,crossing_tower,Eroded tracery,Consolidate and shelter-coat,68,71,39,necessary,stable,6300
133,crossing_tower,Torn bird netting,Clear the guano and renet,66,70,35,desirable,slow,1600
134,crossing_tower,Lost crockets,Carve and dowel new ones,69,72,46,desirable,stable,3500
135,crossing_tower,Worn string course,Renew the drip molding,68,73,43,necessary,slow,10050
136,spire,Rusting iron cramps,Draw the iron and refix in bronze,60,65,50,necessary,rapid,8700
137,spire,Buddleia in the joints,Kill the roots and repoint,63,65,45,necessary,rapid,1600
138,spire,Weathercock seized and straining,Free the spindle and regild,64,66,62,urgent,slow,7400
139,spire,Open joints,Rake out and repoint in lime,63,67,58,desirable,slow,1800
140,spire,Loose lightning tape,Refix it and test the earth,64,66,55,necessary,stable,1850
141,spire,Lost crockets,Carve and dowel new ones,64,67,52,desirable,stable,2300
142,spire,Spalling ashlar,Cut out and piece in new stone,62,69,49,necessary,slow,5850
143,choir,Lead creeping downhill,Refix it with copper clips,74,81,27,necessary,slow,8400
144,choir,Buddleia in the joints,Kill the roots and repoint,75,77,10,necessary,rapid,1050
145,choir,Broken ridge cresting,Recast the missing lengths,80,84,30,desirable,stable,5550
146,choir,Lead creeping downhill,Refix it with copper clips,77,84,26,desirable,slow,5900
147,choir,Moss under the laps,Clear it and reseal,81,88,25,desirable,stable,1600
148,choir,Weathered grotesque,Record it and carve a new one,83,85,22,desirable,stable,4900
149,choir,Spalling ashlar,Cut out and piece in new stone,78,82,20,desirable,steady,10550
150,choir,Cracked mullion,Pin the shaft and grout it,81,84,17,necessary,slow,6400
151,choir,Leaking parapet gutter,Reline it in sand-cast lead,76,84,11,necessary,steady,12900
152,choir,Shifted coping,"Lift, dowel and rebed",82,87,10,desirable,slow,4400
153,choir,Corroded saddle bars,Tip the bars in bronze,81,84,8,necessary,steady,1950
154,choir,Rusted window guard,Replace it in stainless mesh,81,84,5,desirable,slow,900
155,choir,Blocked drain,Dig out the gully and relay the pipe,81,84,2,necessary,rapid,2300
156,choir,Split lead sheet,Recast and relay the sheets,86,91,26,necessary,rapid,9900
157,choir,Leaking parapet gutter,Reline it in sand-cast lead,85,94,22,necessary,steady,8700
158,choir,Buckled glazing,"Take out, flatten and relead",86,89,20,necessary,slow,13550
159,choir,Eroded tracery,Consolidate and shelter-coat,86,89,17,desirable,slow,8500
160,choir,Flying buttress cracked through,Stitch the crack and grout the core,83,87,15,dangerous,steady,18200
161,choir,Lifted flashing,Dress down and wedge,86,90,14,necessary,rapid,2900
162,choir,Weathered grotesque,Record it and carve a new one,87,89,11,desirable,slow,6150
163,choir,Eroded tracery,Consolidate and shelter-coat,86,89,5,desirable,stable,11000
164,choir,Damp in the plinth,Rake out cement and repoint in lime,83,91,2,desirable,steady,3750
165,choir,Lead creeping downhill,Refix it with copper clips,87,93,29,necessary,slow,5400
166,choir,Lifted flashing,Dress down and wedge,90,98,29,necessary,steady,1400
167,choir,Deathwatch beetle in the rafters,"Open up, treat and splice",88,97,26,urgent,steady,16900
168,choir,Choked gargoyle,Clear the throat and reline it,92,94,23,necessary,steady,1650
169,choir,Corroded saddle bars,Tip the bars in bronze,91,94,19,desirable,steady,2950
170,choir,Spalling ashlar,Cut out and piece in new stone,87,93,9,desirable,steady,6650
171,choir,Medieval glass losing its paint,Fit protective glazing,91,94,7,urgent,steady,15700
172,choir,Damp in the plinth,Rake out cement and repoint in lime,88,93,2,necessary,steady,2750
173,choir,Loose lightning tape,Refix it and test the earth,97,99,30,necessary,stable,1300
174,choir,Lead creeping downhill,Refix it with copper clips,94,100,26,desirable,slow,4850
175,choir,Shifted coping,"Lift, dowel and rebed",95,100,22,necessary,steady,4150
176,choir,Rusting iron cramps,Draw the iron and refix in bronze,92,98,17,necessary,rapid,3050
177,choir,Moss under the laps,Clear it and reseal,93,97,13,desirable,stable,1300
178,choir,Open joints,Rake out and repoint in lime,92,98,9,necessary,steady,2050
179,choir,Cracked mullion,Pin the shaft and grout it,96,99,6,necessary,slow,4850
180,choir,Paint on the stonework,Lift it with a poultice,94,97,2,desirable,stable,700
181,lady_chapel,Lifted flashing,Dress down and wedge,99,107,17,necessary,rapid,1250
182,lady_chapel,Shifted coping,"Lift, dowel and rebed",99,106,14,desirable,steady,6200
183,lady_chapel,Buckled glazing,"Take out, flatten and relead",101,104,10,necessary,slow,6500
184,lady_chapel,Rusted window guard,Replace it in stainless mesh,101,104,7,desirable,slow,2200
185,lady_chapel,Paint on the stonework,Lift it with a poultice,100,103,2,desirable,stable,1100
186,lady_chapel,Rain reaching the painted vault,Relay the roof over two bays,104,113,17,urgent,rapid,23600
187,lady_chapel,Leaking parapet gutter,Reline it in sand-cast lead,100,111,14,necessary,rapid,7300
188,lady_chapel,Corroded saddle bars,Tip the bars in bronze,106,109,7,necessary,steady,3950
189,lady_chapel,Spalling ashlar,Cut out and piece in new stone,102,108,5,necessary,steady,5500
190,lady_chapel,Blocked drain,Dig out the gully and relay the pipe,108,110,1,desirable,steady,1850
191,lady_chapel,Moss under the laps,Clear it and reseal,110,115,19,desirable,stable,1100
192,lady_chapel,Lead creeping downhill,Refix it with copper clips,110,118,16,desirable,slow,5950
193,lady_chapel,Weathered grotesque,Record it and carve a new one,110,112,14,desirable,slow,5650
194,lady_chapel,Eroded tracery,Consolidate and shelter-coat,111,114,10,desirable,stable,10300
195,lady_chapel,Black sulfate crust,Clean with a fine mist of water,108,112,4,desirable,slow,3050
196,lady_chapel,Damp in the plinth,Rake out cement and repoint in lime,109,115,1,desirable,steady,2350
197,lady_chapel,Choked gargoyle,Clear the throat and reline it,116,118,14,necessary,rapid,900
198,lady_chapel,Cracked mullion,Pin the shaft and grout it,116,119,9,necessary,steady,4850
199,lady_chapel,Split downpipe,Recast the length in lead,114,116,6,necessary,steady,2700
200,lady_chapel,Buttress sinking,Underpin the footing,116,120,1,urgent,steady,12800
