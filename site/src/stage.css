.stage { grid-area: stage; container-type: size; position: relative; min-height: 0; overflow: hidden; background: #14110f; }
canvas { position: absolute; inset: 0; width: 100%; height: 100%; touch-action: none; cursor: crosshair; }
canvas:focus-visible { outline-offset: -2px; }
.notice { position: absolute; inset: 0; display: grid; place-content: center; margin: 0; }

/* On a phone, the wall stays in view while the controls scroll under it, or beside it. */
@media (width < 52rem), (height < 28rem) {
  .stage { position: sticky; top: 0; z-index: 1; }

  @media (orientation: landscape) {
    .stage { height: 100dvh; }
  }
}
