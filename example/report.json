{
  "name": "2026-q4",
  "epsilon": 1.000000,
  "budget": {
    "total": 1.500000,
    "spent": 1.000000,
    "remaining": 0.500000
  },
  "tables": [
    {
      "name": "logins",
      "cap": 10,
      "epsilon": 0.750000,
      "margin": 80,
      "states": [
        {
          "state": {
            "name": "Ohio",
            "count": 27598,
            "low": 27545,
            "high": 27705
          },
          "districts": [
            {
              "name": "North",
              "count": 18295,
              "low": 18188,
              "high": 18348
            },
            {
              "name": "South",
              "count": 9303,
              "low": 9196,
              "high": 9356
            }
          ]
        },
        {
          "state": {
            "name": "Utah",
            "count": 3119,
            "low": 3051,
            "high": 3211
          },
          "districts": [
            {
              "name": "East",
              "count": 3119,
              "low": 3031,
              "high": 3191
            },
            {
              "name": "West",
              "count": 0,
              "low": 0,
              "high": 64
            }
          ]
        }
      ]
    },
    {
      "name": "forms",
      "cap": 2,
      "epsilon": 0.250000,
      "margin": 48,
      "states": [
        {
          "state": {
            "name": "Ohio",
            "count": 3068,
            "low": 3032,
            "high": 3128
          },
          "districts": [
            {
              "name": "North",
              "count": 2194,
              "low": 2134,
              "high": 2230
            },
            {
              "name": "South",
              "count": 874,
              "low": 815,
              "high": 911
            }
          ]
        },
        {
          "state": {
            "name": "Utah",
            "count": 304,
            "low": 259,
            "high": 355
          },
          "districts": [
            {
              "name": "East",
              "count": 304,
              "low": 259,
              "high": 355
            },
            {
              "name": "West",
              "count": 0,
              "low": 0,
              "high": 40
            }
          ]
        }
      ]
    }
  ]
}
