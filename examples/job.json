{
  "board": {
    "size": { "width": 52, "height": 38.5 },
    "layers": 4,
    "smallest": { "trace": 0.127, "spacing": 0.127, "drill": 0.25 }
  },
  "parts": {
    "Microcontroller": {
      "package": "QFN", "pins": 49, "top": 1,
      "offers": [
        { "packaging": "cut tape", "each": 4.1 },
        { "packaging": "cut tape", "each": 3.45, "minimum": 25 },
        { "packaging": "tray", "each": 2.8, "minimum": 260, "multiple": 260 }
      ]
    },
    "Humidity sensor": {
      "package": "QFN", "pins": 5, "top": 1,
      "offers": [{ "packaging": "cut tape", "each": 1.62, "minimum": 25, "multiple": 5 }]
    },
    "100 nF capacitor": {
      "package": "0402", "pins": 2, "top": 9, "bottom": 5,
      "offers": [
        { "packaging": "cut tape", "each": 0.012, "minimum": 100, "multiple": 100 },
        { "packaging": "reel", "each": 0.0019, "minimum": 10000, "multiple": 10000 }
      ]
    },
    "10 k resistor": {
      "package": "0402", "pins": 2, "top": 6,
      "offers": [{ "packaging": "reel", "each": 0.0011, "minimum": 10000, "multiple": 10000 }]
    },
    "Debug header": {
      "package": "through-hole", "pins": 6, "top": 1,
      "offers": [{ "packaging": "bulk", "each": 0.31, "minimum": 20, "multiple": 10 }]
    }
  },
  "tests": ["flying probe", "optical inspection"],
  "rush": "five days",
  "quantities": [5, 20, 250]
}
