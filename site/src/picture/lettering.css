/* This keeps the width that was measured true, however the picture is scaled afterward. */
text { text-anchor: middle; text-rendering: geometricPrecision }
