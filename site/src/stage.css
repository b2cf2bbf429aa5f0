.stage { grid-area: stage; container-type: size; position: relative; min-height: 0; overflow: hidden; background: #14110f; }
canvas { position: absolute; inset: 0; width: 100%; height: 100%; touch-action: none; cursor: crosshair; }
canvas:focus-visible { outline-offset: -2px; }
.notice { position: absolute; inset: 0; display: grid; place-content: center; margin: 0; }
