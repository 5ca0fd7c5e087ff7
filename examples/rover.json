{
  "joints": [
    { "name": "shoulder", "limits": [0, 1800], "switch": 0, "speed": 400 },
    { "name": "elbow", "limits": [-600, 900], "switch": 0, "speed": 600 },
    { "name": "drill", "limits": [0, 400], "switch": 0, "speed": 300 }
  ],
  "forbidden": [
    { "name": "drill against the deck", "when": { "shoulder": [0, 700], "drill": [150, 400] } },
    { "name": "forearm against the mast", "when": { "shoulder": [300, 500], "elbow": [200, 900] } },
    { "name": "forearm against the wheel", "when": { "shoulder": [900, 1000], "elbow": [-600, 300] } }
  ]
}
