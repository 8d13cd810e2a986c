canvas { display: block; width: 100%; height: auto; aspect-ratio: 200 / 260 }
