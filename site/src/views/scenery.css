.scenery, svg { position: absolute; inset: 0; width: 100%; height: 100% }

.scenery {
  background: var(--sky) linear-gradient(transparent, var(--horizon, rgb(255 240 225 / 0.6)) 36%);
  transition: background-color 0.8s;
}

.scenery * { transition: 0.8s; transition-property: fill, stop-color, opacity, top, scale }

[data-season="winter"] {
  --sky: #0d1640; --mountains: #46558c; --land: #8c9fcb; --snow: #c7d3f0;
  --shallows: #1b3d6b; --depths: #0a1833; --sun: 42%; --night: 1; --horizon: #34509a;
}

[data-season="early_spring"] {
  --sky: #6ea6e0; --mountains: #93aad0; --land: #dbe7f6; --snow: #fff;
  --shallows: #246496; --depths: #0e2a4d; --sun: 17%;
}

[data-season="spring"] {
  --sky: #62b7e6; --mountains: #8499b3; --land: #c3cdb8; --snow: #fff;
  --shallows: #1f86a0; --depths: #0f3a58; --sun: 8%;

  .floe-2 { scale: 0.4 0.8 }
  .floe-3 { scale: 0.8 }
}

[data-season="summer"] {
  --sky: #57b4ee; --mountains: #7b8f9c; --land: #8bab66; --snow: #fff;
  --shallows: #2199ad; --depths: #0f4563; --sun: 4%;

  .floe { scale: 0.3 0.6 }
  .floe-1, .floe-2 { opacity: 0 }
}

[data-season="early_fall"] {
  --sky: #86a3c9; --mountains: #7d7a8c; --land: #bb8553; --snow: #f8f1ea;
  --shallows: #2b7391; --depths: #12324f; --sun: 19%;

  .floe { opacity: 0; scale: 0.2 }
}

[data-season="freeze_up"] {
  --sky: #45397d; --mountains: #6d6798; --land: #b5b0d2; --snow: #e9e3f6;
  --shallows: #2c4b7c; --depths: #111e40; --sun: 29%; --night: 0.45; --horizon: #e59a8c;

  .floe { scale: 0.85 0.55 }
  .floe-0 { scale: 1 0.7 }
}

.sun {
  position: absolute;
  top: var(--sun);
  right: 5%;
  width: 5.5%;
  aspect-ratio: 1;
  border-radius: 50%;
  background: #fff3c4;
  box-shadow: 0 0 40px 16px rgb(255 226 150 / 0.6);
}

.night { fill: white; opacity: var(--night, 0) }
.night path { filter: blur(10px) }
.shallows { stop-color: var(--shallows) }
.depths { stop-color: var(--depths) }
.seabed { fill: rgb(0 6 20 / 0.35) }
.mountains { fill: var(--mountains) }
.snowcaps { fill: var(--snow) }
.floe { fill: var(--snow); transform-box: fill-box; transform-origin: center 30% }
.land { fill: var(--land) }
.ridge { fill: rgb(20 30 60 / 0.1) }
