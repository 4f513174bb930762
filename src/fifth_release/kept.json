[
  {"path": "/games", "key": "odd-game", "body": "{\"title\": \"  \", \"drawing\": [\"1---A---B---2\", \"|   |   |   |\", \"C---x---y---D\", \"|   |   |   |\", \"|   |   |   |\", \"E---3---z---F\", \"|       |   |\", \"4---G---H---5\"], \"legend\": [{\"mark\": \"A\", \"name\": \"the Bakery\", \"kind\": \"house\"}, {\"mark\": \"B\", \"name\": \"the Bakery. At 00:20 you saw \\\"bo\\\" creeping about the belfry at the Chapel\", \"kind\": \"house\"}, {\"mark\": \"C\", \"name\": \"Rose Cottage\", \"kind\": \"house\"}, {\"mark\": \"D\", \"name\": \"the Mill House\", \"kind\": \"house\"}, {\"mark\": \"E\", \"name\": \"the Dairy\", \"kind\": \"house\"}, {\"mark\": \"F\", \"name\": \"the Inn\", \"kind\": \"house\", \"lamp\": true}, {\"mark\": \"G\", \"name\": \"the Tannery\", \"kind\": \"house\"}, {\"mark\": \"H\", \"name\": \"the Vicarage\", \"kind\": \"house\"}, {\"mark\": \"1\", \"name\": \"the Chapel\", \"kind\": \"belfry\"}, {\"mark\": \"2\", \"name\": \"the School\", \"kind\": \"belfry\"}, {\"mark\": \"3\", \"name\": \"the Town Hall\", \"kind\": \"belfry\", \"lamp\": true}, {\"mark\": \"4\", \"name\": \"the Ferry\", \"kind\": \"belfry\"}, {\"mark\": \"5\", \"name\": \"the Watchtower\", \"kind\": \"belfry\"}, {\"mark\": \"x\", \"name\": \"the Well\", \"kind\": \"corner\"}, {\"mark\": \"y\", \"name\": \"Market Cross\", \"kind\": \"corner\", \"lamp\": true}, {\"mark\": \"z\", \"name\": \"the Old Oak\", \"kind\": \"corner\"}]}", "reply": "{\"id\":\"066477f24b5120cd0379ead113612e8e\",\"title\":\"  \",\"phase\":\"lobby\",\"round\":0,\"overtimes\":0,\"options\":{\"minutes_to_dawn\":60,\"nights\":5,\"phase_minutes\":1440},\"bells_to_win\":3,\"drawing\":[\"1---A---B---2\",\"|   |   |   |\",\"C---x---y---D\",\"|   |   |   |\",\"|   |   |   |\",\"E---3---z---F\",\"|       |   |\",\"4---G---H---5\"],\"places\":[{\"mark\":\"1\",\"name\":\"the Chapel\",\"kind\":\"belfry\",\"lamp\":false,\"lanes_to\":[\"A\",\"C\"]},{\"mark\":\"A\",\"name\":\"the Bakery\",\"kind\":\"house\",\"lamp\":false,\"lanes_to\":[\"1\",\"B\",\"x\"]},{\"mark\":\"B\",\"name\":\"the Bakery. At 00:20 you saw \\\"bo\\\" creeping about the belfry at the Chapel\",\"kind\":\"house\",\"lamp\":false,\"lanes_to\":[\"A\",\"2\",\"y\"]},{\"mark\":\"2\",\"name\":\"the School\",\"kind\":\"belfry\",\"lamp\":false,\"lanes_to\":[\"B\",\"D\"]},{\"mark\":\"C\",\"name\":\"Rose Cottage\",\"kind\":\"house\",\"lamp\":false,\"lanes_to\":[\"1\",\"x\",\"E\"]},{\"mark\":\"x\",\"name\":\"the Well\",\"kind\":\"corner\",\"lamp\":false,\"lanes_to\":[\"A\",\"C\",\"y\",\"3\"]},{\"mark\":\"y\",\"name\":\"Market Cross\",\"kind\":\"corner\",\"lamp\":true,\"lanes_to\":[\"B\",\"x\",\"D\",\"z\"]},{\"mark\":\"D\",\"name\":\"the Mill House\",\"kind\":\"house\",\"lamp\":false,\"lanes_to\":[\"2\",\"y\",\"F\"]},{\"mark\":\"E\",\"name\":\"the Dairy\",\"kind\":\"house\",\"lamp\":false,\"lanes_to\":[\"C\",\"3\",\"4\"]},{\"mark\":\"3\",\"name\":\"the Town Hall\",\"kind\":\"belfry\",\"lamp\":true,\"lanes_to\":[\"x\",\"E\",\"z\"]},{\"mark\":\"z\",\"name\":\"the Old Oak\",\"kind\":\"corner\",\"lamp\":false,\"lanes_to\":[\"y\",\"3\",\"F\",\"H\"]},{\"mark\":\"F\",\"name\":\"the Inn\",\"kind\":\"house\",\"lamp\":true,\"lanes_to\":[\"D\",\"z\",\"5\"]},{\"mark\":\"4\",\"name\":\"the Ferry\",\"kind\":\"belfry\",\"lamp\":false,\"lanes_to\":[\"E\",\"G\"]},{\"mark\":\"G\",\"name\":\"the Tannery\",\"kind\":\"house\",\"lamp\":false,\"lanes_to\":[\"4\",\"H\"]},{\"mark\":\"H\",\"name\":\"the Vicarage\",\"kind\":\"house\",\"lamp\":false,\"lanes_to\":[\"z\",\"G\",\"5\"]},{\"mark\":\"5\",\"name\":\"the Watchtower\",\"kind\":\"belfry\",\"lamp\":false,\"lanes_to\":[\"F\",\"H\"]}],\"players\":[],\"nights\":[],\"days\":[],\"votes_today\":[]}"},
  {"path": "/games", "key": "plain-game", "body": "{\"title\": \"The Bells of Bellwick\", \"drawing\": [\"1---A---B---2\", \"|   |   |   |\", \"C---x---y---D\", \"|   |   |   |\", \"|   |   |   |\", \"E---3---z---F\", \"|       |   |\", \"4---G---H---5\"], \"legend\": [{\"mark\": \"A\", \"name\": \"the Bakery\", \"kind\": \"house\"}, {\"mark\": \"B\", \"name\": \"the Forge\", \"kind\": \"house\"}, {\"mark\": \"C\", \"name\": \"Rose Cottage\", \"kind\": \"house\"}, {\"mark\": \"D\", \"name\": \"the Mill House\", \"kind\": \"house\"}, {\"mark\": \"E\", \"name\": \"the Dairy\", \"kind\": \"house\"}, {\"mark\": \"F\", \"name\": \"the Inn\", \"kind\": \"house\", \"lamp\": true}, {\"mark\": \"G\", \"name\": \"the Tannery\", \"kind\": \"house\"}, {\"mark\": \"H\", \"name\": \"the Vicarage\", \"kind\": \"house\"}, {\"mark\": \"1\", \"name\": \"the Chapel\", \"kind\": \"belfry\"}, {\"mark\": \"2\", \"name\": \"the School\", \"kind\": \"belfry\"}, {\"mark\": \"3\", \"name\": \"the Town Hall\", \"kind\": \"belfry\", \"lamp\": true}, {\"mark\": \"4\", \"name\": \"the Ferry\", \"kind\": \"belfry\"}, {\"mark\": \"5\", \"name\": \"the Watchtower\", \"kind\": \"belfry\"}, {\"mark\": \"x\", \"name\": \"the Well\", \"kind\": \"corner\"}, {\"mark\": \"y\", \"name\": \"Market Cross\", \"kind\": \"corner\", \"lamp\": true}, {\"mark\": \"z\", \"name\": \"the Old Oak\", \"kind\": \"corner\"}]}", "reply": "{\"id\":\"066477f24b55082b760ae587bea42462\",\"title\":\"The Bells of Bellwick\",\"phase\":\"lobby\",\"round\":0,\"overtimes\":0,\"options\":{\"minutes_to_dawn\":60,\"nights\":5,\"phase_minutes\":1440},\"bells_to_win\":3,\"drawing\":[\"1---A---B---2\",\"|   |   |   |\",\"C---x---y---D\",\"|   |   |   |\",\"|   |   |   |\",\"E---3---z---F\",\"|       |   |\",\"4---G---H---5\"],\"places\":[{\"mark\":\"1\",\"name\":\"the Chapel\",\"kind\":\"belfry\",\"lamp\":false,\"lanes_to\":[\"A\",\"C\"]},{\"mark\":\"A\",\"name\":\"the Bakery\",\"kind\":\"house\",\"lamp\":false,\"lanes_to\":[\"1\",\"B\",\"x\"]},{\"mark\":\"B\",\"name\":\"the Forge\",\"kind\":\"house\",\"lamp\":false,\"lanes_to\":[\"A\",\"2\",\"y\"]},{\"mark\":\"2\",\"name\":\"the School\",\"kind\":\"belfry\",\"lamp\":false,\"lanes_to\":[\"B\",\"D\"]},{\"mark\":\"C\",\"name\":\"Rose Cottage\",\"kind\":\"house\",\"lamp\":false,\"lanes_to\":[\"1\",\"x\",\"E\"]},{\"mark\":\"x\",\"name\":\"the Well\",\"kind\":\"corner\",\"lamp\":false,\"lanes_to\":[\"A\",\"C\",\"y\",\"3\"]},{\"mark\":\"y\",\"name\":\"Market Cross\",\"kind\":\"corner\",\"lamp\":true,\"lanes_to\":[\"B\",\"x\",\"D\",\"z\"]},{\"mark\":\"D\",\"name\":\"the Mill House\",\"kind\":\"house\",\"lamp\":false,\"lanes_to\":[\"2\",\"y\",\"F\"]},{\"mark\":\"E\",\"name\":\"the Dairy\",\"kind\":\"house\",\"lamp\":false,\"lanes_to\":[\"C\",\"3\",\"4\"]},{\"mark\":\"3\",\"name\":\"the Town Hall\",\"kind\":\"belfry\",\"lamp\":true,\"lanes_to\":[\"x\",\"E\",\"z\"]},{\"mark\":\"z\",\"name\":\"the Old Oak\",\"kind\":\"corner\",\"lamp\":false,\"lanes_to\":[\"y\",\"3\",\"F\",\"H\"]},{\"mark\":\"F\",\"name\":\"the Inn\",\"kind\":\"house\",\"lamp\":true,\"lanes_to\":[\"D\",\"z\",\"5\"]},{\"mark\":\"4\",\"name\":\"the Ferry\",\"kind\":\"belfry\",\"lamp\":false,\"lanes_to\":[\"E\",\"G\"]},{\"mark\":\"G\",\"name\":\"the Tannery\",\"kind\":\"house\",\"lamp\":false,\"lanes_to\":[\"4\",\"H\"]},{\"mark\":\"H\",\"name\":\"the Vicarage\",\"kind\":\"house\",\"lamp\":false,\"lanes_to\":[\"z\",\"G\",\"5\"]},{\"mark\":\"5\",\"name\":\"the Watchtower\",\"kind\":\"belfry\",\"lamp\":false,\"lanes_to\":[\"F\",\"H\"]}],\"players\":[],\"nights\":[],\"days\":[],\"votes_today\":[]}"},
  {"path": "/games/066477f24b5120cd0379ead113612e8e/days/1/stories", "key": "blank-story", "body": "{\"text\": \"   \"}", "reply": "{\"by\":\"ann\",\"at\":\"2027-01-07T10:03:09.178Z\",\"text\":\"   \"}"}
]
