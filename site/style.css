html, body { margin: 0; color: white; background: #0b0a0c; }
canvas { display: block; margin: auto; width: 100vmin; height: 100vmin; border-radius: 50%; }
