@import "stet/look";
@palette { color: #f08a3c; gray: warm }

:root { --font-heading: "Iowan Old Style", Palatino, Georgia, serif; }
main { display: grid; grid-template: "stage notebook" minmax(0, 1fr) "camera notebook" auto / minmax(0, 1fr) 20rem; height: 100dvh; }
.help { margin-top: auto; }
.kind-badge { flex: none; width: 1.8rem; height: 1.8rem; }

@media (width < 52rem), (height < 28rem) {
  main { grid-template: "stage" min(80vw, 100dvh) "camera" auto "notebook" auto / minmax(0, 1fr); height: auto; }
}
