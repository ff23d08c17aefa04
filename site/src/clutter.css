.line { fill: none; stroke-width: 3; stroke-linecap: round; stroke-linejoin: round }
.thick { stroke-width: 6 }
.eyes { fill: #c9d96a; animation: blink 6s infinite }

@keyframes blink {
  0%, 94%, 100% { scale: 1 }
  97% { scale: 1 0 }
}
