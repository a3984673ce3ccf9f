pre, textarea { margin: 0; overflow: auto; font: .8rem/1.5 ui-monospace, monospace; white-space: pre }
textarea { width: 100%; min-height: 9rem; max-height: 40vh }
