@import "stet/look";
@import "./styles/dialogs.css";
@import "./styles/frame.css";
@import "./styles/map.css";
@import "./styles/panels.css";
@import "./styles/player.css";

@palette { color: #14668f; gray: warm }

:root { --font-heading: "Iowan Old Style", "Palatino Linotype", Charter, Georgia, "Liberation Serif", serif }
