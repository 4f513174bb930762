{"path": "/games/066477f24b5120cd0379ead113612e8e", "deadline": "2027-01-08T10:03:09.178Z", "players": [
  {"name": "ann", "token": "s_c9a95aa07c0f420d592aad7727f43705", "report": {"text":"Dawn came before you could reach the Bakery.","walk":{"route":["A"],"errand":"stroll","leave_at":60,"lantern":false,"arrives_at":60,"in_time":false},"outcome":"too_late","sightings":[]}},
  {"name": "bo", "token": "s_3971644d2d95edfd87d06272b74f639d", "report": {"text":"Dawn came before you could reach the School.","walk":{"route":["B","2"],"errand":"guard_bell","leave_at":60,"lantern":false,"arrives_at":68,"in_time":false},"outcome":"too_late","sightings":[]}},
  {"name": "Kim", "token": "s_b1cd5c1515498417126c9ba5be1d1055", "report": {"text":"You stayed in bed.","sightings":[]}},
  {"name": "\u212aim", "token": "s_4b79ba138a7fcb37ac71a1dd4f9994f0", "report": {"text":"You stayed in bed.","sightings":[]}}
]}
