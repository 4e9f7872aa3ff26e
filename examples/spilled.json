{
  "markers_mm": [
    120000,
    121500,
    123000
  ],
  "lanes": [
    {
      "missing_mm": 1500,
      "blocks": []
    },
    {
      "missing_mm": 1500,
      "blocks": []
    },
    {
      "blocks": [
        {
          "pieces": [
            {
              "number": 1,
              "length_mm": 310,
              "a": {
                "rock": "shale",
                "angle": 24
              },
              "b": {
                "rock": "shale",
                "angle": 66
              },
              "is_flipped": false,
              "shallowest_top_mm": 120000,
              "deepest_bottom_mm": 123000
            }
          ]
        },
        {
          "pieces": [
            {
              "number": 2,
              "length_mm": 290,
              "a": {
                "rock": "limestone",
                "angle": 58
              },
              "b": {
                "rock": "coal",
                "angle": 81
              },
              "is_flipped": false,
              "shallowest_top_mm": 120000,
              "deepest_bottom_mm": 123000
            }
          ]
        },
        {
          "pieces": [
            {
              "number": 3,
              "length_mm": 280,
              "a": {
                "rock": "sandstone",
                "angle": 90
              },
              "b": {
                "rock": "sandstone",
                "angle": 35
              },
              "is_flipped": false,
              "shallowest_top_mm": 120000,
              "deepest_bottom_mm": 123000
            }
          ]
        },
        {
          "pieces": [
            {
              "number": 4,
              "length_mm": 420,
              "a": {
                "rock": "limestone",
                "angle": 56
              },
              "b": {
                "rock": "limestone",
                "angle": 12
              },
              "is_flipped": false,
              "shallowest_top_mm": 120000,
              "deepest_bottom_mm": 123000
            }
          ]
        },
        {
          "pieces": [
            {
              "number": 5,
              "length_mm": 450,
              "a": {
                "rock": "shale",
                "angle": 22
              },
              "b": {
                "rock": "sandstone",
                "angle": 53
              },
              "is_flipped": false,
              "shallowest_top_mm": 120000,
              "deepest_bottom_mm": 123000
            }
          ]
        },
        {
          "pieces": [
            {
              "number": 6,
              "length_mm": 180,
              "a": {
                "rock": "sandstone",
                "angle": 37
              },
              "b": {
                "rock": "sandstone",
                "angle": 55
              },
              "is_flipped": false,
              "shallowest_top_mm": 120000,
              "deepest_bottom_mm": 123000
            }
          ]
        },
        {
          "pieces": [
            {
              "number": 7,
              "length_mm": 430,
              "a": {
                "rock": "shale",
                "angle": 88
              },
              "b": {
                "rock": "coal",
                "angle": 73
              },
              "is_flipped": false,
              "shallowest_top_mm": 120000,
              "deepest_bottom_mm": 123000
            }
          ]
        },
        {
          "pieces": [
            {
              "number": 8,
              "length_mm": 360,
              "a": {
                "rock": "limestone",
                "angle": 90
              },
              "b": {
                "rock": "limestone",
                "angle": 14
              },
              "is_flipped": false,
              "shallowest_top_mm": 120000,
              "deepest_bottom_mm": 123000
            }
          ]
        }
      ]
    }
  ],
  "log": [
    {
      "top_mm": 120000,
      "bottom_mm": 120700,
      "rock": "sandstone"
    },
    {
      "top_mm": 120700,
      "bottom_mm": 121900,
      "rock": "shale"
    },
    {
      "top_mm": 121900,
      "bottom_mm": 122200,
      "rock": "coal"
    },
    {
      "top_mm": 122200,
      "bottom_mm": 123000,
      "rock": "limestone"
    }
  ]
}
