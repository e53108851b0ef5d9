.head { transform-origin: 0 -125px; animation: nod 1.3s ease-in-out infinite alternate }
.head.bored { animation: none; rotate: -7deg }
.bored .eyes { animation: glance 1.6s steps(2, jump-none) infinite }
.mouth { transform-origin: 0 -142px; animation: talk 0.22s infinite alternate }
.busy, .drumming { transform-origin: 44px -102px; animation: swing 0.35s ease-in-out infinite alternate }
.drumming { animation: nod 0.3s infinite alternate }
.does-chop { animation: chop 0.14s infinite alternate }
.does-pour, .does-weigh { animation: nod 0.8s infinite alternate }
.swaying { transform-origin: 0 -100px; animation: nod 0.5s ease-in-out infinite alternate }
.tossed { animation: toss 0.45s ease-out infinite alternate }
.stream { stroke-dasharray: 8 8; animation: stream 0.25s linear infinite }

@keyframes nod { from { rotate: -2.5deg } to { rotate: 2.5deg } }
@keyframes glance { from { translate: -5px } to { translate: 5px } }
@keyframes talk { to { scale: 0.85 0.45 } }
@keyframes swing { from { rotate: -9deg } to { rotate: 9deg } }
@keyframes chop { from { translate: 0 -3px } to { translate: 0 7px } }
@keyframes toss { to { translate: 0 -80px } }
@keyframes stream { to { stroke-dashoffset: -16 } }
