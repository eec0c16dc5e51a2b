.cutoffs { display: grid; grid-template-columns: repeat(auto-fill, minmax(6.5rem, 1fr)); gap: 0.5rem 1rem }
.cutoffs div { display: grid; grid-template-columns: auto 1fr; align-items: center; gap: 0.4rem }
input { width: 100%; min-width: 0 }
