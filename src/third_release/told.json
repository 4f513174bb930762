{"path":"/games/066468ed1acd48624b925dd5d35fd381","deadline":"2027-01-07T16:07:57.613Z","players":[
{"name":"ann","token":"s_f486a294c923d89e9228e38c36e5d58e","report":{"text":"You reached the Forge at 00:08, and you kept watch on the door.","walk":{"route":["A","B"],"errand":"watch_door","leave_at":0,"lantern":false,"arrives_at":8,"in_time":true},"outcome":"done","sightings":[{"first_minute":10,"last_minute":13,"text":"From 00:10 to 00:13 you saw \"bo\" going from the Forge toward the School.","clue":{"kind":"glimpse","name":"bo","lantern":false,"from":"B","to":"2"}},{"first_minute":14,"last_minute":15,"text":"From 00:14 to 00:15 you saw a shadow going from the Forge toward the School.","clue":{"kind":"glimpse","lantern":false,"from":"B","to":"2"}},{"first_minute":16,"last_minute":17,"text":"From 00:16 to 00:17 you heard footsteps near the School.","clue":{"kind":"sound","sound":"footsteps","near":"2"}},{"first_minute":25,"last_minute":25,"text":"At 00:25 you heard the bell at the School come down with a clang.","clue":{"kind":"sound","sound":"clang","near":"2"}},{"first_minute":26,"last_minute":29,"text":"From 00:26 to 00:29 you heard footsteps near the School.","clue":{"kind":"sound","sound":"footsteps","near":"2"}},{"first_minute":30,"last_minute":31,"text":"From 00:30 to 00:31 you heard footsteps near the Forge.","clue":{"kind":"sound","sound":"footsteps","near":"B"}},{"first_minute":32,"last_minute":33,"text":"From 00:32 to 00:33 you saw someone in a green cloak going from the School toward the Forge.","clue":{"kind":"glimpse","cloak":"green","lantern":false,"from":"2","to":"B"}}]}},
{"name":"bo","token":"s_3523701f0d87e5ca626629d9954b561c","report":{"text":"You reached the School at 00:18, and you made off with the bell.","walk":{"route":["B","2"],"errand":"steal_bell","leave_at":10,"lantern":false,"arrives_at":18,"in_time":true},"outcome":"done","sightings":[{"first_minute":2,"last_minute":5,"text":"From 00:02 to 00:05 you heard footsteps near the Bakery.","clue":{"kind":"sound","sound":"footsteps","near":"A"}},{"first_minute":6,"last_minute":7,"text":"From 00:06 to 00:07 you heard footsteps near the Forge.","clue":{"kind":"sound","sound":"footsteps","near":"B"}},{"first_minute":10,"last_minute":27,"text":"From 00:10 to 00:27 you saw someone in a red cloak watching the door of the Forge.","clue":{"kind":"glimpse","cloak":"red","lantern":false,"errand":"watch_door","at":"B"}},{"first_minute":28,"last_minute":31,"text":"From 00:28 to 00:31 you heard footsteps near the Forge.","clue":{"kind":"sound","sound":"footsteps","near":"B"}},{"first_minute":32,"last_minute":33,"text":"From 00:32 to 00:33 you heard footsteps near the Bakery.","clue":{"kind":"sound","sound":"footsteps","near":"A"}}]}},
{"name":"cy","token":"s_2bec3890eab2c6cc7f959ca480a0db3e","report":{"text":"You stayed in bed.","sightings":[{"first_minute":25,"last_minute":25,"text":"At 00:25 you heard the bell at the School come down with a clang.","clue":{"kind":"sound","sound":"clang","near":"2"}}]}},
{"name":"di","token":"s_672db9b82afdc735cc8345202d95c7b4","report":{"text":"You stayed in bed.","sightings":[{"first_minute":16,"last_minute":17,"text":"From 00:16 to 00:17 you heard footsteps near the School.","clue":{"kind":"sound","sound":"footsteps","near":"2"}},{"first_minute":25,"last_minute":25,"text":"At 00:25 you heard the bell at the School come down with a clang.","clue":{"kind":"sound","sound":"clang","near":"2"}},{"first_minute":26,"last_minute":27,"text":"From 00:26 to 00:27 you heard footsteps near the School.","clue":{"kind":"sound","sound":"footsteps","near":"2"}}]}},
{"name":"ed","token":"s_cf40dfb692ac9502179d3c748356884e","report":{"text":"You stayed in bed.","sightings":[]}}
]}
