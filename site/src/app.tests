import test_tabs { css, open_tab }

test "every sign is drawn" with test_tabs { expect open_tab("/").count(css("figure .plate")) == 40 }
