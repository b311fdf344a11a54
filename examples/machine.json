{
  "step_mm": 0.1,
  "ribbon": { "from_mm": 150, "to_mm": 2650 },
  "boards": [
    { "name": "B", "flap_mm": 1.5, "height_mm": 6 },
    { "name": "C", "flap_mm": 2, "height_mm": 8 }
  ],
  "rails": [
    {
      "name": "slitter", "from_mm": 0, "to_mm": 2800, "spacing_mm": 150,
      "tools": [
        { "name": "K1", "kind": "knife" },
        { "name": "K2", "kind": "knife" },
        { "name": "K3", "kind": "knife" },
        { "name": "K4", "kind": "knife" },
        { "name": "K5", "kind": "knife" },
        { "name": "K6", "kind": "knife" },
        { "name": "K7", "kind": "knife" }
      ]
    },
    {
      "name": "front", "from_mm": 0, "to_mm": 2800, "spacing_mm": 110,
      "tools": [
        { "name": "F1", "kind": "wheel" },
        { "name": "F2", "kind": "wheel" },
        { "name": "F3", "kind": "wheel" },
        { "name": "F4", "kind": "wheel" },
        { "name": "F5", "kind": "wheel" },
        { "name": "F6", "kind": "wheel" }
      ]
    },
    {
      "name": "rear", "from_mm": 0, "to_mm": 2800, "spacing_mm": 110,
      "tools": [
        { "name": "R1", "kind": "wheel" },
        { "name": "R2", "kind": "wheel" },
        { "name": "R3", "kind": "wheel" },
        { "name": "R4", "kind": "wheel" },
        { "name": "R5", "kind": "wheel" },
        { "name": "R6", "kind": "wheel" }
      ]
    }
  ]
}
