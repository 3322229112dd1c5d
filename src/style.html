<style>
  text { font-family: "Helvetica Neue", Helvetica, Arial, sans-serif; fill: #e8eef7 }
  .title { font-weight: bold; text-anchor: middle }
  .note { font-size: 14px; fill: #7f93b2 }
  .grid { fill: none; stroke: #9db8e0; stroke-opacity: 0.3; stroke-width: 0.8; stroke-dasharray: 2 4 }
  .hair { fill: none; stroke: #5b9fe3; stroke-opacity: 0.6; stroke-width: 0.8 }
  .fading { stroke-opacity: 0.35 }
  .pole { font-size: 13px; font-weight: bold; text-anchor: middle; stroke: #0a1730; stroke-width: 4; paint-order: stroke }
  .whirl { color: #ffd166 }
  .source { color: #7bf1a8 }
  .sink { color: #d0b0ff }
  .saddle { color: #ff7a8e }
  .symbol { fill: none; stroke: currentColor; stroke-width: 1.7; stroke-linecap: round; stroke-linejoin: round }
  .symbol circle { fill: #060b17 }
  .leader { stroke: currentColor; stroke-width: 1.2 }
  .label rect { fill: currentColor }
  .label text { fill: #060b17; font-size: 15px; font-weight: bold; text-anchor: middle }
  .tally { font-size: 22px; text-anchor: middle }
  .trail { fill: currentColor; fill-opacity: 0.6 }
  .ripple { fill: none; stroke: currentColor; stroke-width: 2.5 }
  .bar { fill: currentColor; fill-opacity: 0.8 }
  .axis { stroke: #7f93b2; stroke-width: 0.8 }
  .percent { font-size: 11px; fill: #9db0cc; text-anchor: middle }
  .cursor { stroke: #ffffff; stroke-width: 2 }
  .tint { fill: #ff9f45; fill-opacity: 0.1 }
  .ring { fill: none; stroke: #ff9f45; stroke-width: 2.2; stroke-linejoin: round }
  .ring-arrows { fill: none; stroke: #ffc58f; stroke-width: 1.8; stroke-linecap: round; stroke-linejoin: round }
  .dial { fill: #ff9f45; fill-opacity: 0.14; stroke: #ff9f45; stroke-width: 2.2 }
  .dial-arrows { fill: none; stroke: #ffffff; stroke-width: 1.8; stroke-linecap: round; stroke-linejoin: round }
  .caption { text-anchor: middle }
</style>
<defs>
  <radialGradient id="sea" cx="0.4" cy="0.34" r="0.72">
    <stop offset="0" stop-color="#16386a"/>
    <stop offset="1" stop-color="#081329"/>
  </radialGradient>
  <radialGradient id="shade">
    <stop offset="0.72" stop-color="#060d1d" stop-opacity="0"/>
    <stop offset="0.93" stop-color="#060d1d" stop-opacity="0.3"/>
    <stop offset="1" stop-color="#060d1d" stop-opacity="0.7"/>
  </radialGradient>
  <radialGradient id="air">
    <stop offset="0.91" stop-color="#3f86e0" stop-opacity="0.5"/>
    <stop offset="0.95" stop-color="#3f86e0" stop-opacity="0.14"/>
    <stop offset="1" stop-color="#3f86e0" stop-opacity="0"/>
  </radialGradient>
</defs>
