{
  "source": "[Former] health minister [Jane Doe] faces [fresh] [investigation|inquiry] over alleged [expenses] fraud",
  "slots": [
    {
      "name": "Banner",
      "fits": true,
      "headline": "Former health minister faces fresh inquiry over alleged fraud",
      "lines": [
        {
          "text": "Former health minister faces fresh inquiry over alleged fraud",
          "width": 929
        }
      ]
    },
    {
      "name": "Phone card",
      "fits": true,
      "headline": "Former health minister faces fresh inquiry over alleged fraud",
      "lines": [
        {
          "text": "Former health minister faces",
          "width": 309
        },
        {
          "text": "fresh inquiry over alleged fraud",
          "width": 338
        }
      ]
    },
    {
      "name": "Sidebar",
      "fits": true,
      "headline": "health minister faces inquiry over alleged fraud",
      "lines": [
        {
          "text": "health minister",
          "width": 125
        },
        {
          "text": "faces inquiry over",
          "width": 150
        },
        {
          "text": "alleged fraud",
          "width": 112
        }
      ]
    }
  ]
}
