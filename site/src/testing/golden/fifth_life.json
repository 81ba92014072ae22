{
  "lineage": {
    "living": {
      "number": 5,
      "name": "Teshe",
      "times": {
        "is_dry": false,
        "is_crowded": false,
        "has_empty_paths": true
      },
      "memories": [
        {
          "matter": "leaning_wall",
          "way": "closed",
          "went_well": true
        },
        {
          "matter": "low_field",
          "way": "closed",
          "went_well": false
        }
      ]
    },
    "ancestors": [
      {
        "number": 1,
        "name": "Ama",
        "times": {
          "is_dry": false,
          "is_crowded": false,
          "has_empty_paths": false
        },
        "memories": [
          {
            "matter": "first_wall",
            "way": "joined",
            "went_well": true
          },
          {
            "matter": "runaway_bride",
            "way": "joined",
            "went_well": false
          },
          {
            "matter": "hungry_herders",
            "way": "joined",
            "went_well": true
          },
          {
            "matter": "painter",
            "way": "open",
            "went_well": true
          }
        ]
      },
      {
        "number": 2,
        "name": "Besh",
        "times": {
          "is_dry": false,
          "is_crowded": false,
          "has_empty_paths": false
        },
        "memories": [
          {
            "matter": "heavy_harvest",
            "way": "joined",
            "went_well": false
          },
          {
            "matter": "roof_path",
            "way": "joined",
            "went_well": false
          },
          {
            "matter": "shell_trader",
            "way": "open",
            "went_well": true
          },
          {
            "matter": "leopards_heir",
            "way": "open",
            "went_well": true
          }
        ]
      },
      {
        "number": 4,
        "name": "Orsa",
        "times": {
          "is_dry": false,
          "is_crowded": true,
          "has_empty_paths": true
        },
        "memories": [
          {
            "matter": "smoke",
            "way": "open",
            "went_well": true
          },
          {
            "matter": "two_suitors",
            "way": "joined",
            "went_well": false
          },
          {
            "matter": "black_glass",
            "way": "joined",
            "went_well": true
          },
          {
            "matter": "low_field",
            "way": "joined",
            "went_well": false
          }
        ]
      }
    ]
  },
  "bequests": [
    {
      "legacy": "brick_debt",
      "maker": 1
    },
    {
      "legacy": "last_at_feast",
      "maker": 1
    },
    {
      "legacy": "painted_wall",
      "maker": 1
    },
    {
      "legacy": "blade_tithe",
      "maker": 4
    }
  ],
  "stores": {
    "grain": 5,
    "kin": 6,
    "standing": 11
  },
  "stage": {
    "settled": [
      {
        "matter": "low_field",
        "way": "closed",
        "went_well": false
      },
      {
        "entries": [
          {
            "reason": "It went badly",
            "store": "grain",
            "amount": -2
          }
        ],
        "before": {
          "grain": 7,
          "kin": 6,
          "standing": 11
        },
        "after": {
          "grain": 5,
          "kin": 6,
          "standing": 11
        },
        "shortfall": 0
      }
    ]
  },
  "tally": {
    "settled": 18,
    "went_well": 11,
    "heeded": 6,
    "misled": 2
  }
}
