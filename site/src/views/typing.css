textarea { min-height: 7rem; max-height: 14rem; font: .8125rem / 1.6 ui-monospace, monospace; white-space: pre; }
.preview { max-height: 10rem; }
