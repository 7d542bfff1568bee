@import "stet/look";
@import "./styles/map.css";

@palette { color: #14668f; gray: warm }
