{
  "image_size": 16,
  "page_size": 4,
  "marker": {"offset": 0, "value": "02"},
  "settings": {
    "gain": {"offset": 8, "size": 4},
    "rate": {"offset": 4, "size": 4},
    "mode": {"offset": 12, "size": 4, "default": "00000001"}
  }
}
