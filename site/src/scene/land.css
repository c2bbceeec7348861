stop { transition: stop-color 1.5s linear }
.snow { fill: #f8fafd; transition: translate 1.5s linear }
