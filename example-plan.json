{
  "operators": ["director"],
  "settings": [
    { "name": "energy" },
    { "name": "target" },
    { "name": "coolant", "set_by": ["cooling"] }
  ],
  "phases": [
    { "name": "cool", "required": ["cooling"] },
    { "name": "align", "required": ["timing", "alignment"], "optional": ["instruments"] },
    { "name": "arm", "required": ["timing", "instruments"] }
  ]
}
