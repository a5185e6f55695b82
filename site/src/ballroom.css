.ballroom { --sky-top: #0d1440; --sky-bottom: #3b3f8f; --moon: #f6efd2; --stars: #fff; --trees: #0d1230 }
.tea { --wall: #4f7f7a; --curtain: #c9626b; --floor: #6d4a3e }
.garden { --wall: #3f6247; --curtain: #d9b56a; --floor: #3f5547 }
.supper { --wall: #6e2f3f; --curtain: #2f5d63; --floor: #553640 }
.embassy { --wall: #2c3f75; --curtain: #a8323f; --floor: #3d4463 }
.masquerade { --wall: #4d2a66; --curtain: #b23a72; --floor: #74587f }
.midnight { --wall: #1c1d42; --curtain: #5a3fa0; --floor: #565a8c }
.morning { --wall: #8a6f86; --curtain: #6f8fb0; --floor: #63525c }

.tea, .garden, .morning { --stars: transparent; --trees: #4c8a62 }
.tea { --sky-top: #7cc4ee; --sky-bottom: #e2f4f7; --moon: #fff3b8 }
.garden { --sky-top: #6a69b8; --sky-bottom: #ffb680; --trees: #2c4a45 }
.morning { --sky-top: #a9c6ee; --sky-bottom: #ffd9bd; --moon: #fffaf0 }

.sky-top { stop-color: var(--sky-top) }
.sky-bottom { stop-color: var(--sky-bottom) }
.wall { fill: var(--wall) }
.skirting { fill: #000; opacity: 0.25 }
.floor { fill: var(--floor) }
.tiles { fill: #fff; opacity: 0.06 }
.inlay { fill: rgb(255 235 200 / 0.03); stroke: rgb(216 181 112 / 0.25); stroke-width: 2 }
.curtain { fill: var(--curtain) }
.trees { fill: var(--trees) }
.moon { fill: var(--moon) }
.stars { stroke: var(--stars); stroke-width: 2.5; stroke-linecap: round }
.gilding { fill: none; stroke: #d8b570; stroke-width: 2.5; stroke-linecap: round }
.candlelight { fill: #ffd873; opacity: 0.09 }
