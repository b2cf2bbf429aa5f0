@import "stet/look";
@palette { color: #f08a3c; gray: warm }

:root { --font-heading: "Iowan Old Style", Palatino, Georgia, serif; }
main { display: grid; grid-template: "stage notebook" minmax(0, 1fr) "camera notebook" auto / minmax(0, 1fr) 20rem; height: 100dvh; }
.help { margin-top: auto; }
.kind-badge { flex: none; width: 1.8rem; height: 1.8rem; }

/*
  Every rule that goes by the window's size is here, since a media query can't be shared between
  sheets. The views' own sheets come later, so a rule that overrides one needs a longer selector.

  On a small screen, the wall stays in view while the controls scroll under it, or beside it. The
  picture takes every swipe that begins on it, so it must always leave room for the controls.
*/
@media (width < 52rem), (height < 28rem) {
  main { grid-template: "stage" 80vw "camera" auto "notebook" auto / minmax(0, 1fr); height: auto; }
  main .stage { position: sticky; top: 0; z-index: 1; }

  @media (orientation: landscape) {
    main { grid-template: "stage camera" auto "stage notebook" 1fr / minmax(0, 1fr) 20rem; }
    .stage { height: 100dvh; }

    /* Beside the wall, smaller buttons leave room for the top of the notebook. */
    .camera { font-size: 0.875rem; }
    .camera .row button { padding-inline: 0.5rem; font-size: inherit; }

    /* The slider needs a line of its own there, to be wide enough for a finger. */
    .timeline { flex-wrap: wrap; justify-content: space-between; }
    .timeline .reel { flex-basis: 100%; order: 1; }
  }
}

/*
  The writing on the wall shrinks with the picture, so it's made larger where that's narrow, and not
  on every small screen. That's in a narrow window, or one in which the controls beside the wall
  leave it under 32rem. overlay_sizes.stet allows for this larger size.
*/
@media (width < 40rem), (width < 52rem) and (orientation: landscape) {
  .stage text { font-size: 3.2px; stroke-width: 0.8px; }
}

@media (width < 40rem) {
  .reel small { display: none; }
}
