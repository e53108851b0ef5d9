.street { display: block; width: 100%; height: auto }
rect { fill: #33211a; transition: fill 0.4s }
.lit { fill: #9fd8ff }
