.badge { margin-left: 0.4rem; }
