{
  "layouts": {
    "words beside": [[896, 736], [896, 576], [1366, 650]],
    "words beside, footer below": [[896, 500], [896, 575], [1093, 530], [1400, 500]],
    "one column, title first": [
      [320, 544], [375, 553], [390, 800], [575, 544], [576, 544], [600, 1300], [800, 600],
      [895, 544], [895, 736], [1000, 1001], [1080, 1800]
    ],
    "one column, title after": [
      [320, 479], [320, 480], [320, 543], [360, 330], [360, 400], [559, 480], [575, 500],
      [576, 499], [576, 500], [895, 500]
    ],
    "sideways": [
      [480, 200], [560, 480], [567, 320], [567, 479], [568, 320], [568, 479], [640, 480],
      [844, 390], [896, 320], [896, 499], [900, 319]
    ],
    "sideways, narrow": [[320, 200], [450, 300], [479, 300]]
  },
  "sweep": {
    "widths": [320, 360, 400, 440, 479, 480, 520, 575, 576, 700, 895, 896, 1400],
    "heights": [200, 240, 330, 499, 500, 544, 576, 735, 900]
  }
}
