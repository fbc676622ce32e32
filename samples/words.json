{
  "words": [
    "CQ", "DE", "ES", "UR", "RST", "NAME", "QTH", "QSL", "QRM", "QRN", "QSB",
    "TNX", "TU", "FB", "OM", "YL", "HW", "AGN", "PSE", "ANT", "RIG", "PWR",
    "WX", "RAIN", "SUN", "WARM", "TEMP", "73", "599", "ME", "US", "USE", "SEE",
    "SUM", "RUM", "SURE", "SEEM", "MUSE", "RUN", "MEN", "ARE", "MAKE", "MARK", "NEAR",
    "SPEAK", "TUNE", "METER", "WIRE", "SPELL", "SIGNAL", "KEY", "BAND", "DIPOLE"
  ]
}
