id,title,artist,guests,song,category,mood
101,Electric Boats,Ada Vale,,,new,bright
102,Electric Garden (feat. Okoro),The Lanterns,,,new,bright
103,Golden Weather,Miro Kane,,,new,calm
104,Little Streets,Juniper Row,,,new,bright
105,Borrowed Boats,Okoro,,,new,bright
106,Midnight Hours,Silver Tide,,,new,calm
107,Golden Signal,Noor Haddad,,,new,calm; sad
108,Golden Hours,The Tin Owls,,,favorite,bright
109,Paper Garden,Beatriz Luz,,,favorite,calm
110,Paper Streets,Low Orchard,,,favorite,calm
111,Borrowed Hours,Tomas Reed,,,favorite,bright
112,Open Boats,Kiko Mori,The Lanterns,,favorite,loud
113,Paper Sails,Night Ferry,,,favorite,loud
114,Last Streets,Wren Adair,,,favorite,calm
115,Little Rivers,Copper Fields,Harbor Nine,,favorite,calm
116,Paper Rivers,Ines Duval,,,favorite,bright
117,Quiet Garden,Harbor Nine,,,favorite,calm
118,Midnight Letters,Sami Koski,,,favorite,calm
119,Midnight Garden,Velvet Acre,,,favorite,bright
120,Northern Letters,Dara Quinn,,,favorite,bright
121,Electric Summer,Moth Parade,,,favorite,calm
122,Quiet Streets,Elio Marsh,Wren Adair,,favorite,calm
123,Slow Rivers,Priya Rao,,,favorite,calm
124,Electric Weather,The Far Larks,,,favorite,calm
125,Quiet Rivers,Zoë Brandt,,,favorite,bright
126,Paper Weather,Oak Street Choir,,,favorite,bright
127,Salt Streets,Lena Frost,,,favorite,calm; sad
128,Little Letters,Radio Meadow,,,favorite,calm; sad
129,Electric Lights,Kofi Lane,,,favorite,bright
130,Quiet Lights,Blue Almanac,Tomas Reed,,favorite,calm
131,Quiet Hours,Ada Vale,,,favorite,calm
132,Electric Signal,The Lanterns,,,favorite,loud
133,Last Rivers,Miro Kane,,,favorite,calm; sad
134,Salt Boats,Juniper Row,,,favorite,bright
135,Northern Rivers,Okoro,,,favorite,bright
136,Slow Streets,Silver Tide,,,favorite,calm; sad
137,Open Rivers,Noor Haddad,,,favorite,bright
138,Northern Weather,The Tin Owls,,,favorite,loud
139,Northern Signal,Beatriz Luz,,,favorite,loud
140,Midnight Lights,Low Orchard,,,favorite,calm
141,Electric Hours,Tomas Reed,,,favorite,loud
142,Little Garden,Kiko Mori,,,favorite,calm; sad
143,Open Signal,Night Ferry,,,favorite,calm
144,Midnight Boats,Wren Adair,,,favorite,bright
145,Little Signal,Copper Fields,,,favorite,bright
146,Salt Lights,Ines Duval,,,favorite,loud
147,Last Garden,Harbor Nine,,,favorite,calm
148,Slow Garden,Sami Koski,,,favorite,bright
149,Paper Boats,Velvet Acre,,,favorite,bright
150,Salt Rivers,Dara Quinn,,,favorite,bright
151,Salt Garden,Moth Parade,,,favorite,loud
152,Midnight Summer,Elio Marsh,,,favorite,calm
153,Little Boats,Priya Rao,,,favorite,calm
154,Borrowed Streets,The Far Larks,,,favorite,bright
155,Borrowed Lights,Zoë Brandt,,,favorite,bright
156,Electric Letters,Oak Street Choir,,,favorite,bright
157,Borrowed Summer,Lena Frost,,,favorite,bright
158,Last Weather,Radio Meadow,,,favorite,calm; sad
159,Golden Boats,Kofi Lane,,,favorite,calm
160,Golden Lights,Blue Almanac,,,favorite,calm
161,Slow Weather,Ada Vale,The Tin Owls,,favorite,bright
162,Golden Letters,The Lanterns,,,favorite,bright
163,Last Letters,Miro Kane,,,favorite,calm
164,Last Signal,Juniper Row,,,favorite,calm
165,Slow Boats,Okoro,,,favorite,calm
166,Paper Summer,Silver Tide,The Lanterns,,favorite,loud
167,Midnight Weather,Noor Haddad,,,favorite,calm
168,Quiet Signal,The Tin Owls,,,favorite,bright
169,Northern Boats,Beatriz Luz,,,favorite,bright
170,Golden Rivers,Low Orchard,Miro Kane,,favorite,calm; sad
171,Slow Letters,Tomas Reed,,,favorite,bright
172,Little Hours,Kiko Mori,,,discovery,bright
173,Northern Hours,Night Ferry,,,discovery,bright
174,Slow Signal,Wren Adair,,,discovery,calm
175,Northern Lights,Copper Fields,,,discovery,calm; sad
176,Salt Signal,Ines Duval,,,discovery,calm
177,Paper Signal,Harbor Nine,,,discovery,calm
178,Golden Streets,Sami Koski,,,discovery,calm
179,Paper Lights,Velvet Acre,Juniper Row,,discovery,calm
180,Quiet Letters,Dara Quinn,,,discovery,bright
181,Northern Streets,Moth Parade,,,discovery,calm
182,Midnight Streets,Elio Marsh,,,discovery,loud
183,Slow Summer,Priya Rao,,,discovery,bright
184,Open Lights,The Far Larks,,,discovery,bright
185,Open Garden,Zoë Brandt,,,discovery,calm; sad
186,Little Summer,Oak Street Choir,,,discovery,bright
187,Quiet Boats,Lena Frost,,,discovery,bright
188,Midnight Signal,Radio Meadow,,,discovery,bright
189,Salt Hours,Kofi Lane,,,discovery,bright
190,Little Lights,Blue Almanac,,,discovery,calm; sad
191,Borrowed Letters,Ada Vale,,,discovery,calm
192,Paper Hours,The Lanterns,,,discovery,bright
193,Open Summer,Miro Kane,,,discovery,bright
194,Last Lights,Juniper Row,,,discovery,bright
195,Slow Hours,Okoro,,,discovery,calm
196,Midnight Rivers,Silver Tide,,,discovery,calm
197,Golden Garden,Noor Haddad,,,discovery,bright
198,Borrowed Signal,The Tin Owls,,,discovery,calm
199,Borrowed Rivers,Beatriz Luz,,,discovery,bright
200,Paper Garden (Live),Beatriz Luz,,,favorite,loud
201,Velas de Papel,Beatriz Luz,,Paper Sails,favorite,calm
