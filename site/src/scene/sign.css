/* A sign that comes into view waits until the picture has stopped sliding. */
@media (width < 640px), (height < 500px) and (width < 800px) {
  .sign { transition: visibility 0s var(--slide-time) }
  .cut { visibility: hidden; transition: none }
}
