.tint-coral { fill: #f2836b; }
.tint-gold { fill: #f0c05a; }
.tint-mint { fill: #62cbb0; }
.tint-lilac { fill: #a99bf0; }

.face {
  stroke: var(--rim, transparent);
  stroke-width: 0.07px;
  transition: stroke 120ms;
}

.creases {
  stroke: rgb(20 20 30 / 0.17);
  stroke-width: 0.04px;
  stroke-linecap: round;
}
