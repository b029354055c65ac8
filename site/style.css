@import "stet/look";
@import "./styles/layout.css";
@import "./styles/drawings.css";

@palette { color: #2f5d50; gray: warm }

:root {
  --radius: 8px;
  --font-size: 14px;
  --font-heading: "Iowan Old Style", "Palatino Linotype", Palatino, Georgia, serif;

  --paper: #faf7f0;
  --ink: #33302b;
  --pencil: #8b8478;
  --filler: #f2b338;
  --filler-ink: #96600a;
  --end-panel: #7a5230;
  --seam: #7b3fb0;
  --jam: #d23b2a;
  --water: #2f80b8;
  --steel: #ccd1d4;
  --stone: #f3f0ea;
  --maple: #ecd5a9;
}

.finish-sage { --paint: #94ab92; --metal: #4a3c22 }
.finish-cream { --paint: #ece3cd; --metal: #33302b }
.finish-oak { --paint: #d0a56e; --metal: #33302b }
.finish-harbor { --paint: #5f84a3; --metal: #e0b455 }
.finish-clay { --paint: #bd9482; --metal: #3d2f29 }
