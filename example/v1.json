{
  "image_size": 16,
  "page_size": 4,
  "marker": {"offset": 0, "value": "01"},
  "settings": {
    "gain": {"offset": 4, "size": 4},
    "rate": {"offset": 8, "size": 4}
  }
}
