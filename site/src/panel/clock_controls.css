/* It's as wide for Play as for Pause, so that Step back stays under the pointer when it pauses. */
.play { width: 5.7em }
