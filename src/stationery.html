<style>
path { stroke-linejoin: round; stroke-linecap: round }
.halo { fill: none; stroke: #cdbf9f; stroke-width: 5; stroke-dasharray: 1 9.402 }
.sea { fill: #b4d9de }
.land { fill: #f5e8c3; fill-rule: evenodd; stroke: #8fa39a; stroke-width: 4 }
.grid { fill: none; stroke: #2b5566; stroke-opacity: .14; stroke-width: 3 }
.date-line { fill: none; stroke: #2b5566; stroke-opacity: .55; stroke-width: 5; stroke-dasharray: 1 14 }
.shade { fill: url(#shade); stroke: #2b3a4a; stroke-width: 2.5 }
.mat { fill: none; stroke: #faf4e4; stroke-width: 4 }
.rim { fill: none; stroke: #2b3a4a; stroke-width: 2.5 }
.her-trail { fill: none; stroke: #e2573e; stroke-width: 18 }
.card-trail { fill: none; stroke: #1c4a94; stroke-width: 11; stroke-dasharray: 22 30 }
.scale-bar { fill: none; stroke: #2b3a4a; stroke-width: 6 }
.scale { font-size: 14px }
.her { color: #c8402b }
.card { color: #1c4a94 }
.ripple { fill: none; stroke: currentColor; stroke-width: 2.5 }
text { font-family: Georgia, 'Liberation Serif', serif; fill: #2b3a4a; text-rendering: geometricPrecision }
.end { text-anchor: end }
.town { font-weight: bold; stroke: #fffaf0; stroke-opacity: .85; stroke-width: 3.5; stroke-linejoin: round; paint-order: stroke }
.leader { stroke: #2b3a4a; stroke-width: 1 }
.middle { text-anchor: middle }
.title { font-style: italic }
.note { font-size: 13px; fill: #77705f }
.page { fill: #fffdf7; stroke: #d8ccb0 }
.page-top { fill: #2b3a4a }
.month { font-size: 18px; font-weight: bold; fill: #fffaf0 }
.day { font-size: 15px }
.today { fill: #f7d27a }
.weekday { font-size: 20px }
.clock { font-family: Menlo, Consolas, 'Liberation Mono', monospace; font-size: 44px }
.newest { fill: #f3e6c2 }
.headline { fill: currentColor }
.detail { font-style: italic; fill: #5d5a50 }
.postmark rect { fill: none; stroke: currentColor }
.postmark text { fill: currentColor; font-weight: bold; text-anchor: middle }
.stay { fill: #e6d7ae; stroke: #cdbf9f; stroke-width: .6 }
.away { fill: none; stroke: #cdbf9f; stroke-width: .6 }
.hop { fill: #e2573e; stroke: #e2573e; stroke-width: .6 }
.playhead { fill: none; stroke: #2b3a4a; stroke-width: 10 }
</style>
<defs>
<radialGradient id='shade' cx='.4' cy='.36' r='.68'>
<stop offset='0' stop-color='#fff' stop-opacity='.22'/>
<stop offset='.55' stop-color='#5b8fa0' stop-opacity='.03'/>
<stop offset='1' stop-color='#16384f' stop-opacity='.36'/>
</radialGradient>
<pattern id='airmail' width='72' height='72' patternUnits='userSpaceOnUse' patternTransform='rotate(45)'>
<rect width='20' height='72' fill='#c8402b'/>
<rect x='36' width='20' height='72' fill='#1c4a94'/>
</pattern>
<circle id='town' r='4' fill='#fffaf0' stroke='#2b3a4a' stroke-width='2'/>
<g id='traveler'>
<path d='M0 0C-4-11-14-18-14-29a14 14 0 0 1 28 0C14-18 4-11 0 0z' fill='#c8402b' stroke='#fffaf0' stroke-width='1.5'/>
<circle cy='-27.5' r='5.5' fill='#fffaf0'/>
<path d='M-10-30q10-3 20 0q-3-3-5-3q-1-5-5-5t-5 5q-2 0-5 3z' fill='#f7d27a'/>
</g>
<g id='card' transform='rotate(-8)'>
<rect x='-14' y='-9' width='28' height='18' rx='1.5' fill='#fff' stroke='#1c4a94' stroke-width='1.8'/>
<rect x='6' y='-6' width='5' height='6' fill='#c8402b'/>
<path d='M-10-4h8M-10 0h8M-10 4h6M3 4h8' stroke='#1c4a94'/>
</g>
<use id='card-in-hand' href='#card' transform='translate(19 -32) rotate(24) scale(.85)'/>
</defs>
<rect width='1280' height='720' fill='#faf4e4'/>
<rect width='1280' height='720' fill='none' stroke='url(#airmail)' stroke-width='20'/>
