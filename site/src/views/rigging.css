.backstage { margin: 0; }
