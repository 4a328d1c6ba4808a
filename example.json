{
  "period": {"from": "1900-01", "to": "2042-12"},
  "planet": {
    "feedback_w_per_m2_k": 1.2,
    "ocean": {
      "mixing_cm2_per_s": 1.0,
      "layers": [
        {"thickness_m": 70, "expansion_per_k": 2.5e-4},
        {"thickness_m": 130, "expansion_per_k": 2.1e-4},
        {"thickness_m": 200, "expansion_per_k": 1.8e-4},
        {"thickness_m": 300, "expansion_per_k": 1.5e-4},
        {"thickness_m": 1300, "expansion_per_k": 1.3e-4, "mixing_cm2_per_s": 0.5},
        {"thickness_m": 1700, "expansion_per_k": 1.6e-4}
      ]
    },
    "glaciers": [
      {"name": "mountains", "ice_mm": 400, "loss_per_k": 0.3, "committed_loss": 0.25, "response_years": 170},
      {"name": "greenland", "ice_mm": 7400, "loss_per_k": 0.3, "response_years": 3500},
      {"name": "antarctica", "ice_mm": 58000, "loss_per_k": 0.03, "response_years": 5000}
    ]
  },
  "scenarios": [
    {"name": "high", "heating": [
      {"month": "1900-01", "w_per_m2": 0}, {"month": "1970-01", "w_per_m2": 0.5},
      {"month": "1993-01", "w_per_m2": 1.3}, {"month": "2043-01", "w_per_m2": 5.0}
    ]},
    {"name": "middle", "heating": [
      {"month": "1900-01", "w_per_m2": 0}, {"month": "1970-01", "w_per_m2": 0.5},
      {"month": "1993-01", "w_per_m2": 1.3}, {"month": "2043-01", "w_per_m2": 3.5}
    ]},
    {"name": "held", "heating": [
      {"month": "1900-01", "w_per_m2": 0}, {"month": "1970-01", "w_per_m2": 0.5},
      {"month": "1993-01", "w_per_m2": 1.3}
    ]}
  ],
  "eruptions": [
    {"month": "1963-03", "cooling_w_per_m2": 2.0},
    {"month": "1982-04", "cooling_w_per_m2": 2.0},
    {"month": "1991-06", "cooling_w_per_m2": 3.5, "decay_months": 14}
  ],
  "land_water": [
    {"spread_mm": 2.5, "memory_months": 18, "period_months": 48},
    {"spread_mm": 1.5, "memory_months": 72}
  ],
  "missions": [
    {"name": "alpha", "flight": {"from": "1993-01", "to": "2002-08"}, "offset_spread_mm": 10, "noise_mm": 3},
    {"name": "beta", "flight": {"from": "2002-01", "to": "2009-01"}, "offset_mm": 75, "offset_spread_mm": 10, "noise_mm": 2,
     "outages": [{"from": "2003-11", "to": "2003-12"}]},
    {"name": "gamma", "flight": {"from": "2008-07", "to": "2016-09"}, "offset_mm": -20, "offset_spread_mm": 10, "noise_mm": 2},
    {"name": "delta", "flight": {"from": "2016-02", "to": "2030-06"}, "offset_spread_mm": 10, "noise_mm": 1.5},
    {"name": "epsilon", "flight": {"from": "2031-07", "to": "2042-12"}, "offset_spread_mm": 10, "noise_mm": 1}
  ],
  "detection": {"trials": 2000, "threshold_trials": 2000, "false_alarm_percent": 5, "target_percent": 90},
  "analyses": [
    {"name": "refit", "fit_offsets": true},
    {"name": "cleaned", "fit_offsets": true, "remove_eruptions_percent": 100, "remove_land_water_percent": 50}
  ],
  "seed": 1
}
