<svg xmlns="http://www.w3.org/2000/svg" width="240" height="240" viewBox="0 0 240 240">
  <path stroke="#8fa9d1" stroke-linecap="round" d="M12 20v34M41 150v26M66 72v40M93 196v30M118 8v24M139 118v38M168 52v22M190 180v42M213 96v28M231 12v20"/>
</svg>
