# trackplan

A full-screen terminal program for drawing a station's tracks. Type `-`, `/` and `\` to lay rails.
