{
  "opening_limit_ha": 50,
  "standards": {
    "radiata": {
      "replant_within_months": 24,
      "survey_within_months": 12,
      "min_stems_per_ha": 900,
      "min_height_m": 1.5
    }
  },
  "growth": {
    "radiata": {"planting_after_months": 6, "regrowth_months": 36, "felling_age_months": 264}
  },
  "blocks": [
    {"name": "Alto", "area_ha": 18.5, "standard": "radiata", "neighbors": ["Bajo", "Cerro"]},
    {"name": "Bajo", "area_ha": 14, "standard": "radiata", "neighbors": ["Cerro", "Estero"]},
    {"name": "Cerro", "area_ha": 22, "standard": "radiata", "neighbors": ["Ñirre"]},
    {"name": "Estero", "area_ha": 9.25, "standard": "radiata", "neighbors": ["Loma"]},
    {"name": "Loma", "area_ha": 30, "standard": "radiata", "neighbors": ["Pampa"]},
    {"name": "Ñirre", "area_ha": 12, "standard": "radiata", "neighbors": []},
    {"name": "Pampa", "area_ha": 64, "standard": "radiata", "neighbors": []}
  ],
  "history": [
    {"date": "2019-02-11", "block": "Loma", "event": "harvest"},
    {"date": "2019-07-08", "block": "Loma", "event": "planting"},
    {"date": "2022-05-16", "block": "Loma", "event": "survey", "stems_per_ha": 1100, "height_m": 2.4},
    {"date": "2024-03-10", "block": "Alto", "event": "harvest"},
    {"date": "2025-07-01", "block": "Alto", "event": "planting"},
    {"date": "2025-11-20", "block": "Ñirre", "event": "harvest"},
    {"date": "2026-02-03", "block": "Bajo", "event": "fire"},
    {"date": "2026-04-20", "block": "Alto", "event": "survey", "stems_per_ha": 420, "height_m": 0.5},
    {"date": "2026-07-15", "block": "Ñirre", "event": "planting"}
  ]
}
