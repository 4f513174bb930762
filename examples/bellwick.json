{
  "title": "The Bells of Bellwick",
  "drawing": [
    "1---A---B---2",
    "|   |   |   |",
    "C---x---y---D",
    "|   |   |   |",
    "|   |   |   |",
    "E---3---z---F",
    "|       |   |",
    "4---G---H---5"
  ],
  "legend": [
    {"mark": "A", "name": "the Bakery", "kind": "house"},
    {"mark": "B", "name": "the Forge", "kind": "house"},
    {"mark": "C", "name": "Rose Cottage", "kind": "house"},
    {"mark": "D", "name": "the Mill House", "kind": "house"},
    {"mark": "E", "name": "the Dairy", "kind": "house"},
    {"mark": "F", "name": "the Inn", "kind": "house", "lamp": true},
    {"mark": "G", "name": "the Tannery", "kind": "house"},
    {"mark": "H", "name": "the Vicarage", "kind": "house"},
    {"mark": "1", "name": "the Chapel", "kind": "belfry"},
    {"mark": "2", "name": "the School", "kind": "belfry"},
    {"mark": "3", "name": "the Town Hall", "kind": "belfry", "lamp": true},
    {"mark": "4", "name": "the Ferry", "kind": "belfry"},
    {"mark": "5", "name": "the Watchtower", "kind": "belfry"},
    {"mark": "x", "name": "the Well", "kind": "corner"},
    {"mark": "y", "name": "Market Cross", "kind": "corner", "lamp": true},
    {"mark": "z", "name": "the Old Oak", "kind": "corner"}
  ]
}
