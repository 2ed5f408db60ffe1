{
  "timing": {"frames": 640, "max_pixels_per_second": 100},
  "sections": [
    {"name": "Direction"},
    {"name": "Story", "columns": [1, 2]},
    {"name": "Animation", "columns": [1, 2, 3]},
    {"name": "Lantern FX", "columns": [2], "allowance": 2}
  ],
  "promises": [
    {"kind": "solo_card", "person": "okafor", "frames": 96},
    {"kind": "solo_card", "person": "lindqvist"},
    {"kind": "as_large_as", "person": "haddad", "other": "lindqvist"},
    {"kind": "first_in_section", "person": "moreau"},
    {"kind": "min_lines", "section": "Lantern FX", "lines": 2},
    {"kind": "before", "person": "haddad", "other": "okafor"}
  ]
}
