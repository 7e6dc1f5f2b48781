{
  "fabrication": {
    "panels": {
      "quarter": { "width": 228.6, "height": 304.8, "border": 10, "gap": 2 },
      "full": { "width": 457.2, "height": 609.6, "border": 15, "gap": 2 }
    },
    "classes": {
      "economy": {
        "smallest": { "trace": 0.1524, "spacing": 0.1524, "drill": 0.3 },
        "prices": [
          { "layers": 2, "panel": "quarter", "tooling": 25, "per_panel": 22 },
          { "layers": 4, "panel": "quarter", "tooling": 55, "per_panel": 48 }
        ]
      },
      "standard": {
        "smallest": { "trace": 0.127, "spacing": 0.127, "drill": 0.25 },
        "prices": [
          { "layers": 2, "panel": "quarter", "tooling": 45, "per_panel": 30 },
          { "layers": 4, "panel": "quarter", "tooling": 90, "per_panel": 65 }
        ]
      },
      "advanced": {
        "smallest": { "trace": 0.0889, "spacing": 0.0889, "drill": 0.15 },
        "processes": ["via in pad", "controlled impedance"],
        "prices": [
          { "layers": 4, "panel": "full", "tooling": 210, "per_panel": 170 },
          { "layers": 6, "panel": "full", "tooling": 320, "per_panel": 285 }
        ]
      }
    }
  },
  "assembly": {
    "stencil": 25,
    "surface_setup": 60,
    "through_hole_setup": 20,
    "packages": {
      "0402": { "mount": "surface", "per_joint": 0.004, "spare_percent": 5, "minimum_spares": 20 },
      "QFN": { "mount": "surface", "per_joint": 0.008, "spare_percent": 1, "minimum_spares": 1 },
      "through-hole": {
        "mount": "through_hole", "per_joint": 0.04, "spare_percent": 1, "minimum_spares": 1
      }
    },
    "packagings": {
      "cut tape": { "loading": 6, "lost": 2 },
      "reel": { "loading": 3, "lost": 10 },
      "tray": { "loading": 4 },
      "bulk": { "loading": 12 }
    }
  },
  "tests": {
    "flying probe": { "setup": 40, "per_board": 0.6 },
    "optical inspection": { "setup": 25, "per_board": 0.2 },
    "x-ray": { "setup": 35, "per_board": 1.5 }
  },
  "rushes": {
    "five days": { "fee": 30, "percent": 15 },
    "two days": { "fee": 90, "percent": 60 }
  }
}
