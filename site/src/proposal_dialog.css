.proposal-dialog { width: 42rem }
