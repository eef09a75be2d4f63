svg {
  border-radius: 50%;
  background: radial-gradient(#2b2015, var(--glass) 70%);
  box-shadow: 0 0 0 2px #b98f45, 0 0 0 3px #0007;
}

.fixed { fill: #66747f; stroke: #a9b6c0; stroke-width: 1.2; }
.moving { fill: #dcb25d; stroke: #fbe9b4; stroke-width: 1.2; }
.shared { fill: var(--shared); }
circle { fill: #d5dbe0; stroke: #39424a; stroke-width: 1.5; }
