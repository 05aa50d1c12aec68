<svg xmlns='http://www.w3.org/2000/svg' viewBox='-676 -330 1293 690'
  width='1293' height='690' font-family='Arial, Helvetica, &#39;Liberation Sans&#39;, sans-serif'>
<title>Bow tie risk diagram: ‎‫تسرب الأمونيا في غرفة الضواغط‬‎</title>
<rect x='-676' y='-330' width='1293' height='690' fill='#ffffff'/>
<g transform='translate(-632 -286)' text-anchor='middle'><g font-size='26' font-weight='bold' fill='#1f2937'><text x='602' y='26'>‎‫انقطاع الكهرباء في المستشفيات‬‎</text></g><g font-size='17' font-weight='bold' fill='#c0262d'><text x='602' y='53'>1 of 2 paths flagged</text></g></g><path d='M0 -20C-101 -20 -101 -76 -202 -88L-632 -188C-656 -188 -656 188 -632 188L-202 88C-101 76 -101 20 0 20Z' fill='#e4eefa'/>
<g transform='translate(-608 -109)' text-anchor='middle'><g font-size='17' font-weight='bold' fill='#2f5d94'><text x='88' y='17'>Causes</text></g></g><g class='path'><path d='M-520 0H-202C-101 0 -101 0 0 0' fill='none' stroke='#c0262d' stroke-width='4'/><rect x='-608' y='-64' width='176' height='129' rx='6'
  fill='#c0262d' stroke='#c0262d' stroke-width='1.5'/><g transform='translate(-598 -54)' text-anchor='start'><g font-size='14' font-weight='bold' fill='#ffffff'><text x='0' y='14'>‎‫فشل صمامات‬‎</text><text x='0' y='32'>‎‫التنفيس‬‎</text><text x='0' y='50'>‎‫والتشخيصات‬‎</text></g><g font-size='12' font-weight='normal' fill='#ffffff'><text x='0' y='69'>Every safeguard relies on</text></g><rect x='0' y='76' width='117' height='33' rx='9'
  fill='#ffdd75'/><g text-anchor='middle'><g font-size='12' font-weight='normal' fill='#1f2937'><text x='58' y='89'>‎‫الشبكة‬‎</text><text x='58' y='104'>‎‫الكهربائية‬‎</text></g></g></g><g class='flag' transform='translate(-432 -64)' stroke='#c0262d' stroke-width='2'>
<circle r='13' fill='#ffffff'/>
<path d='M-4 8V-7L7 -3L-4 1Z' fill='#c0262d' stroke-linejoin='round'/></g></g>
<g class='safeguard'><rect x='-406' y='-64' width='204' height='129' rx='6'
  fill='#ffffff' stroke='#2f5d94' stroke-width='1.5'/><rect x='-406' y='-64' width='204' height='20' rx='6'
  fill='#2f5d94' stroke='#2f5d94' stroke-width='1.5'/><g transform='translate(-406 -63)' text-anchor='middle'><g font-size='14' font-weight='bold' fill='#ffffff'><text x='102' y='14'>1</text></g></g><g transform='translate(-396 -19)' text-anchor='start'><g font-size='14' font-weight='normal' fill='#1f2937'><text x='0' y='14'>TELECOMMUNICATIONS</text><text x='0' y='32'>room lock</text></g><rect x='0' y='40' width='183' height='18' rx='9'
  fill='#ffdd75'/><g text-anchor='middle'><g font-size='12' font-weight='normal' fill='#1f2937'><text x='91' y='53'>‎‫الشبكة الكهربائية‬‎</text></g></g></g></g>
<path d='M0 -20C101 -20 101 -100 202 -112L573 -212C597 -212 597 212 573 212L202 112C101 100 101 20 0 20Z' fill='#eeeaf7'/>
<g transform='translate(373 -133)' text-anchor='middle'><g font-size='17' font-weight='bold' fill='#5b4a96'><text x='88' y='17'>Consequences</text></g></g><g class='path'><path d='M461 0H202C101 0 101 0 0 0' fill='none' stroke='#7a8699' stroke-width='2'/><rect x='373' y='-88' width='176' height='176' rx='6'
  fill='#5b4a96' stroke='#5b4a96' stroke-width='1.5'/><g transform='translate(383 -9)' text-anchor='start'><g font-size='14' font-weight='bold' fill='#ffffff'><text x='0' y='14'>Cross-contamination</text></g></g></g>
<g class='safeguard'><rect x='202' y='-88' width='145' height='176' rx='6'
  fill='#ffffff' stroke='#5b4a96' stroke-width='1.5'/><rect x='202' y='-88' width='145' height='20' rx='6'
  fill='#5b4a96' stroke='#5b4a96' stroke-width='1.5'/><g transform='translate(202 -87)' text-anchor='middle'><g font-size='14' font-weight='bold' fill='#ffffff'><text x='72' y='14'>2</text></g></g><g transform='translate(212 -58)' text-anchor='start'><g font-size='14' font-weight='normal' fill='#1f2937'><text x='0' y='14'>‎‫مستشعرات‬‎</text><text x='0' y='32'>‎‫الضغط‬‎</text><text x='0' y='50'>‎‫والاستشعار‬‎</text></g><rect class='group' x='0' y='58' width='125' height='78' rx='5'
  fill='#ffffff' stroke='#7a8699'/><g transform='translate(4 58)' text-anchor='start'><rect x='0' y='4' width='117' height='33' rx='9'
  fill='#ffdd75'/><g text-anchor='middle'><g font-size='12' font-weight='normal' fill='#1f2937'><text x='58' y='17'>‎‫الشبكة‬‎</text><text x='58' y='32'>‎‫الكهربائية‬‎</text></g></g><g text-anchor='middle'><g font-size='12' font-weight='normal' fill='#1f2937'><text x='6' y='54'>or</text></g></g><rect x='16' y='41' width='86' height='33' rx='9'
  fill='#b4dcff'/><g text-anchor='middle'><g font-size='12' font-weight='normal' fill='#1f2937'><text x='59' y='54'>‎‫مولد‬‎</text><text x='59' y='69'>‎‫احتياطي‬‎</text></g></g></g></g></g>
<g class='event'><circle r='92' fill='#27364f' stroke='#ffffff' stroke-width='4'/><g transform='translate(-65 -44)' text-anchor='middle'><g font-size='17' font-weight='bold' fill='#ffffff'><text x='65' y='17'>‎‫تسرب‬‎</text><text x='65' y='39'>‎‫الأمونيا‬‎</text><text x='65' y='61'>‎‫في غرفة‬‎</text><text x='65' y='83'>‎‫الضواغط‬‎</text></g></g></g>
<g class='key'><g transform='translate(-332 252)' text-anchor='start'><rect x='0' y='4' width='183' height='18' rx='9'
  fill='#ffdd75'/><g text-anchor='middle'><g font-size='12' font-weight='normal' fill='#1f2937'><text x='91' y='17'>‎‫الشبكة الكهربائية‬‎</text></g></g><g font-size='14' font-weight='normal' fill='#1f2937'><text x='0' y='39'>Losing it disables safeguard 1</text></g><g font-size='14' font-weight='bold' fill='#c0262d'><text x='0' y='60'>and leaves 1 path unprotected</text></g></g></g>
<g class='key'><g transform='translate(-18 252)' text-anchor='start'><rect x='0' y='4' width='131' height='18' rx='9'
  fill='#b4dcff'/><g text-anchor='middle'><g font-size='12' font-weight='normal' fill='#1f2937'><text x='65' y='17'>‎‫مولد احتياطي‬‎</text></g></g><g font-size='14' font-weight='normal' fill='#1f2937'><text x='0' y='39'>Losing it disables nothing</text></g></g></g>
</svg>
