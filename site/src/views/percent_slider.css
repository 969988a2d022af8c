label span { display: flex; justify-content: space-between; }
input { width: 100%; }
