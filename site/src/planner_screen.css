.plan-bar { padding-block: .6rem }
