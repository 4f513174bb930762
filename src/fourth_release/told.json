{"path":"/games/0664732b9989386bd4da7b1f4460f54e","deadline":"2027-01-07T06:21:23.759Z","players":[
{"name":"ann","token":"s_d3f76bb4cfee5d323c8a46a7b88b93a4","report":{"text":"You stayed in bed.","sightings":[]}},
{"name":"bo","token":"s_5df7ca1ba4c25028c8233980eb0fdd9b","report":{"text":"You stayed in bed.","sightings":[]}},
{"name":"cy","token":"s_3f945adf1f292425cce8c62813b6dce1","report":{"text":"You stayed in bed.","sightings":[]}},
{"name":"di","token":"s_8142df58df836eaeea6b16bb8b540997","report":{"text":"You stayed in bed.","sightings":[]}},
{"name":"ed","token":"s_807c2afcf132c194037cfa89fd6e2382","report":{"text":"You stayed in bed.","sightings":[]}}
]}
