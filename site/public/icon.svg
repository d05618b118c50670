<svg xmlns="http://www.w3.org/2000/svg" viewBox="-200 -200 400 400">
  <circle r="200" fill="#0c1f45"/>
  <polygon fill="#cdeeff" points="-40,-69 -22,-69 0,-170 22,-69 40,-69 49,-54 147,-85 71,-15 80,-0 71,15 147,85 49,54 40,69 22,69 0,170 -22,69 -40,69 -49,54 -147,85 -71,15 -80,0 -71,-15 -147,-85 -49,-54"/>
</svg>
