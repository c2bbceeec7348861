.leaves { opacity: 0; transition: opacity 6s }
.in-leaf .leaves { opacity: 1 }
