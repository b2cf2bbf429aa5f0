@import "stet/look";
@palette { color: #f08a3c; gray: warm }

:root { --font-heading: "Iowan Old Style", Palatino, Georgia, serif; }
main { display: grid; grid-template: "stage notebook" minmax(0, 1fr) "camera notebook" auto / minmax(0, 1fr) 20rem; height: 100dvh; }
.help { margin-top: auto; }
.kind-badge { flex: none; width: 1.8rem; height: 1.8rem; }

/* The picture takes every swipe that begins on it, so it must always leave room for the controls. */
@media (width < 52rem), (height < 28rem) {
  main { grid-template: "stage" 80vw "camera" auto "notebook" auto / minmax(0, 1fr); height: auto; }

  @media (orientation: landscape) {
    main { grid-template: "stage camera" auto "stage notebook" 1fr / minmax(0, 1fr) 20rem; }
  }
}
